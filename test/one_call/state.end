
4267082491 18383 33 2 5054
