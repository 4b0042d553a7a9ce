
819023021 32084 43 2 5470
