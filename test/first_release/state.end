
2730791749 49318 80 2 5086
