
1519728821 56040 82 2 5212
