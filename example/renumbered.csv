old,new,date
12,112,2024-06-01
