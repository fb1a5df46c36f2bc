
4089497769 25140 44 2 5161
