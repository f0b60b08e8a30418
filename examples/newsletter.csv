test,idea,subject,recipients,clicks
Jan 6,control,Your January garden checklist,1200,44
Jan 6,Ask a question,Is your garden ready for January?,1200,61
Jan 6,Lead with a number,7 jobs for the January garden,1200,49
Jan 20,control,Seed catalogs are here,900,31
Jan 20,Add an emoji,Seed catalogs are here 🌱,900,58
Feb 3,control,Pruning fruit trees,1500,57
Feb 3,Ask a question,Are you pruning at the wrong time?,750,47
Feb 3,Ask a question,Which branch should go first?,750,39
Feb 17,control,Start tomatoes indoors,800,33
Feb 17,Create urgency,Last chance to start your tomatoes,800,19
Mar 3,control,Soil testing basics,1100,36
Mar 3,Lead with a number,3 things your soil is telling you,1100,51
Mar 3,Use their name,"{name}, meet your soil",1100,40
Mar 17,control,Spring bulbs in bloom,1400,52
Mar 17,Add an emoji,Spring bulbs in bloom 🌷,1400,88
Mar 17,Ask a question,What's blooming this week?,1400,70
Lapsed readers,control,We saved you a seat,150,0
Lapsed readers,Ask a question,Still gardening?,150,0
Apr 7,control,Slugs & snails: a field guide,2000,74
Apr 7,Ask a question,What's eating your lettuce?,2000,139
Apr 7,Create urgency,Act now before the slugs do,2000,46
Apr 21,control,Frost warning for the weekend,1300,79
Apr 21,Add an emoji,Frost warning for the weekend 🥶,1300,44
May 5,control,Balcony gardens,600,22
May 5,Lead with a number,5 crops for a tiny balcony,600,19
May 5,Use their name,"A balcony garden for you, {name}",600,29
New members,control,Welcome to the club,24,2
New members,Use their name,"Welcome, {name}",25,5
May 19,control,Watering in dry weather,1600,63
May 19,Create urgency,Don't wait: water tonight,1600,41
May 19,Lead with a number,10 minutes a day keeps the drought away,1600,66
Jun 2,control,Box blight is spreading,1000,48
Jun 2,Add an emoji,Box blight is spreading 😱,1000,35
Jun 16,control,Strawberry season,950,39
Jun 16,Ask a question,Ever tasted a warm strawberry?,950,50
