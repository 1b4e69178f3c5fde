
209520660 13993 29 2 4648
