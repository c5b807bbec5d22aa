station,time,bikes,docks
31,2024-05-31 23:30,2,15
