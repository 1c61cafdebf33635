
3130574003 43525 60 2 5350
