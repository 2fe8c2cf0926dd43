{"slots":[{"stet_version":2,"id":1,"movement":13,"minutes":30,"session":"monday_evening"},{"stet_version":2,"id":2,"movement":11,"minutes":30,"session":"monday_evening"},{"stet_version":2,"id":4,"movement":13,"minutes":25,"session":"monday_evening"},{"stet_version":2,"id":3,"movement":12,"minutes":25,"session":"monday_evening"},{"stet_version":2,"id":5,"movement":2,"minutes":15,"session":"tuesday_afternoon"},{"stet_version":2,"id":6,"movement":1,"minutes":25,"session":"tuesday_afternoon"},{"stet_version":2,"id":7,"movement":4,"minutes":45,"session":"tuesday_afternoon"},{"stet_version":2,"id":8,"movement":3,"minutes":25,"session":"tuesday_afternoon"},{"stet_version":2,"id":9,"movement":7,"minutes":40,"session":"tuesday_evening"},{"stet_version":2,"id":10,"movement":8,"minutes":30,"session":"tuesday_evening"},{"stet_version":2,"id":11,"movement":10,"minutes":30,"session":"tuesday_evening"},{"stet_version":2,"id":12,"movement":5,"minutes":30,"session":"thursday_afternoon"},{"stet_version":2,"id":13,"movement":9,"minutes":45,"session":"thursday_afternoon"},{"stet_version":2,"id":14,"movement":6,"minutes":15,"session":"thursday_afternoon"},{"stet_version":2,"id":15,"movement":10,"minutes":40,"session":"thursday_evening"},{"stet_version":2,"id":16,"movement":6,"minutes":20,"session":"friday_morning"},{"stet_version":2,"id":17,"movement":1,"minutes":20,"session":"friday_morning"},{"stet_version":2,"id":18,"movement":7,"minutes":30,"session":"friday_morning"},{"stet_version":2,"id":19,"movement":13,"minutes":25,"session":"friday_morning"}],"program":{"works":[{"id":1,"composer":"Strauss","title":"Serenade for 13 Winds"},{"id":2,"composer":"Ravel","title":"Mother Goose Suite"},{"id":3,"composer":"Beethoven","title":"Violin Concerto"},{"id":4,"composer":"Brahms","title":"Symphony No. 1"}],"movements":[{"id":1,"work":1,"title":"Andante","minutes":45,"scoring":["flute_1","flute_2","oboe_1","oboe_2","clarinet_1","clarinet_2","bassoon_1","bassoon_2","contrabassoon","horn_1","horn_2","horn_3","horn_4"]},{"id":2,"work":2,"title":"I. Pavane","minutes":25,"scoring":["flute_1","flute_2","oboe_1","english_horn","clarinet_1","horn_1","harp","violin_1","violin_2","viola","cello","bass"]},{"id":3,"work":2,"title":"II. Tom Thumb","minutes":25,"scoring":["flute_1","flute_2","piccolo","oboe_1","oboe_2","english_horn","clarinet_1","clarinet_2","bassoon_1","bassoon_2","horn_1","horn_2","violin_1","violin_2","viola","cello","bass"]},{"id":4,"work":2,"title":"III. Laideronnette","minutes":45,"scoring":["flute_1","flute_2","piccolo","oboe_1","oboe_2","english_horn","clarinet_1","clarinet_2","bassoon_1","bassoon_2","horn_1","horn_2","percussion","harp","celesta","violin_1","violin_2","viola","cello","bass"]},{"id":5,"work":2,"title":"IV. Beauty and the Beast","minutes":30,"scoring":["flute_1","flute_2","piccolo","oboe_1","oboe_2","clarinet_1","clarinet_2","bassoon_1","bassoon_2","contrabassoon","horn_1","horn_2","percussion","harp","violin_1","violin_2","viola","cello","bass"]},{"id":6,"work":2,"title":"V. The Fairy Garden","minutes":35,"scoring":["flute_1","flute_2","oboe_1","oboe_2","english_horn","clarinet_1","clarinet_2","bassoon_1","bassoon_2","horn_1","horn_2","timpani","percussion","harp","celesta","violin_1","violin_2","viola","cello","bass"]},{"id":7,"work":3,"title":"I. Allegro ma non troppo","minutes":70,"scoring":["flute_1","oboe_1","oboe_2","clarinet_1","clarinet_2","bassoon_1","bassoon_2","horn_1","horn_2","trumpet_1","trumpet_2","timpani","soloist","violin_1","violin_2","viola","cello","bass"]},{"id":8,"work":3,"title":"II. Larghetto","minutes":30,"scoring":["clarinet_1","clarinet_2","bassoon_1","bassoon_2","horn_1","horn_2","soloist","violin_1","violin_2","viola","cello","bass"]},{"id":9,"work":3,"title":"III. Rondo","minutes":45,"scoring":["flute_1","oboe_1","oboe_2","clarinet_1","clarinet_2","bassoon_1","bassoon_2","horn_1","horn_2","trumpet_1","trumpet_2","timpani","soloist","violin_1","violin_2","viola","cello","bass"]},{"id":10,"work":4,"title":"I. Un poco sostenuto","minutes":70,"scoring":["flute_1","flute_2","oboe_1","oboe_2","clarinet_1","clarinet_2","bassoon_1","bassoon_2","contrabassoon","horn_1","horn_2","horn_3","horn_4","trumpet_1","trumpet_2","timpani","violin_1","violin_2","viola","cello","bass"]},{"id":11,"work":4,"title":"II. Andante sostenuto","minutes":30,"scoring":["flute_1","flute_2","oboe_1","oboe_2","clarinet_1","clarinet_2","bassoon_1","bassoon_2","contrabassoon","horn_1","horn_2","trumpet_1","trumpet_2","timpani","violin_1","violin_2","viola","cello","bass"]},{"id":12,"work":4,"title":"III. Un poco allegretto","minutes":25,"scoring":["flute_1","flute_2","oboe_1","oboe_2","clarinet_1","clarinet_2","bassoon_1","bassoon_2","horn_1","horn_2","horn_3","horn_4","trumpet_1","trumpet_2","violin_1","violin_2","viola","cello","bass"]},{"id":13,"work":4,"title":"IV. Finale","minutes":80,"scoring":["flute_1","flute_2","oboe_1","oboe_2","clarinet_1","clarinet_2","bassoon_1","bassoon_2","contrabassoon","horn_1","horn_2","horn_3","horn_4","trumpet_1","trumpet_2","trombone_1","trombone_2","bass_trombone","timpani","violin_1","violin_2","viola","cello","bass"]}],"soloist":{"name":"Ada Lund","instrument":"cello","away":["monday_evening","tuesday_afternoon","thursday_evening"]}},"hours":[{"start":1140,"end":1290},{"start":840,"end":990},{"start":1140,"end":1290},{"start":840,"end":990},{"start":1140,"end":1290},{"start":570,"end":780}]}
