
2684957267 15571 32 2 5103
