
375776505 21135 33 2 5470
