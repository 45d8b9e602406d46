Start time,End time,Calories (kcal),Step count
09:45:00.000+00:00,10:00:00.000+00:00,17.5,
10:00:00.000+00:00,10:15:00.000+00:00,60.1,1500
