schedule,from,to,percent
night,23:00,05:00,50
