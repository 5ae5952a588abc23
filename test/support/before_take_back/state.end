
2717697904 11571 22 2 5604
