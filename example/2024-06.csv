Bike ID,Start Time,End Time,From Station ID,To Station ID
501,6/1/2024 7:45,6/1/2024 8:00,31,112
502,6/1/2024 9:00,6/1/2024 9:20,112,7
