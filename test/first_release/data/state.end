
597248066 5912 15 2 4654
