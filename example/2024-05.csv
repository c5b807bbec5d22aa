starttime,stoptime,start station id,end station id,bikeid
2024-05-31 08:00:00,2024-05-31 08:20:00,12,31,501
2024-05-31 09:10:00,2024-05-31 09:25:00,31,12,502
2024-05-31 17:30:00,2024-05-31 17:30:25,31,31,501
2024-05-31 17:40:00,2024-05-31 18:05:00,31,7,501
2024-05-31 19:00:00,2024-05-31 19:40:00,7,31,503
2024-05-31 19:30:00,2024-05-31 19:50:00,31,7,503
