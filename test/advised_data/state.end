
3108897898 15211 26 2 5200
