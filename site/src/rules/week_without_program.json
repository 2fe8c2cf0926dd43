{"slots":[{"id":1,"movement":"brahms_4","minutes":30,"session":"monday_evening"},{"id":2,"movement":"brahms_2","minutes":30,"session":"monday_evening"},{"id":3,"movement":"brahms_3","minutes":25,"session":"monday_evening"},{"id":4,"movement":"brahms_4","minutes":25,"session":"monday_evening"},{"id":5,"movement":"ravel_1","minutes":15,"session":"tuesday_afternoon"},{"id":7,"movement":"ravel_3","minutes":35,"session":"tuesday_afternoon"},{"id":8,"movement":"ravel_2","minutes":25,"session":"tuesday_afternoon"},{"id":9,"movement":"beethoven_1","minutes":40,"session":"tuesday_evening"},{"id":10,"movement":"beethoven_2","minutes":30,"session":"tuesday_evening"},{"id":11,"movement":"brahms_1","minutes":30,"session":"tuesday_evening"},{"id":12,"movement":"ravel_4","minutes":30,"session":"thursday_afternoon"},{"id":13,"movement":"beethoven_3","minutes":45,"session":"thursday_afternoon"},{"id":14,"movement":"ravel_5","minutes":15,"session":"thursday_afternoon"},{"id":15,"movement":"brahms_1","minutes":40,"session":"thursday_evening"},{"id":16,"movement":"ravel_5","minutes":20,"session":"friday_morning"},{"id":17,"movement":"strauss","minutes":20,"session":"friday_morning"},{"id":18,"movement":"beethoven_1","minutes":30,"session":"friday_morning"},{"id":19,"movement":"brahms_4","minutes":25,"session":"friday_morning"},{"id":6,"movement":"strauss","minutes":25,"session":"tuesday_afternoon"},{"id":20,"movement":"ravel_3","minutes":10,"session":"friday_morning"}]}
