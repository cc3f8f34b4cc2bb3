question|part|marks|text
0|0|2|After my grant and my wages, I am $4,200 short for the first year, and my mother's hours at the cannery were cut in March.
0|0|2|I have supported myself since I left foster care, and once the rent is paid I have $60 a month toward $5,100 in fees.
0|0|2|The flood took our whole onion crop, and with it the $3,800 that had been put by for my first two terms.
0|0|1|There are three of us heading to college on one income, and the sums don't quite work.
0|0|1|My tuition is mostly covered, but I haven't found a way to pay for books and travel.
0|0|1|Money has been tight at home since my father changed jobs.
0|0|0|College is very expensive these days, as everyone knows.
0|0|0|My parents have offered to pay, but I would like to contribute something.
0|1|2|With the award I could give up my night shifts, and take the morning labs that my degree requires.
0|1|2|This money would let me rent a room near campus, in place of four hours a day on two buses.
0|1|2|It would pay for my son's daycare, which is the one thing that stands between me and enrolling this fall.
0|1|1|The scholarship would mean a smaller loan, and fewer sleepless nights.
0|1|1|I could probably work a little less, and spend that time in the library.
0|1|0|Winning would be a great honor, and would look good on my résumé.
0|1|0|I haven't decided how I would use it, but I'm sure it would come in handy.
0|2|1|I have already appealed my aid offer, and sold my car.
0|2|1|Two summers of picking fruit have brought me as close as I can get alone.
0|2|0|This is the only fund that I've had time to look into.
0|2|0|Thank you for considering me.
1|0|2|When my father had a stroke, I missed eleven weeks of school to run our shop, and failed every midterm.
1|0|2|I arrived here at fifteen with no English, and was placed two grades below my age.
1|0|2|For most of my junior year we lived in a motel, five of us in one room, with nowhere to study.
1|0|1|I failed chemistry the first time I took it, and it wasn't close.
1|0|1|Our robot caught fire nine days before the regional final.
1|0|1|I was cut from the orchestra after six years on the cello.
1|0|0|I have never really been the kind of person who gives up.
1|0|0|Last spring I had three essays due in the same week.
1|1|2|I got up at five each day to work before anyone needed me, and asked a teacher to check my progress every Friday until I had caught up.
1|1|2|I listed everything that had to be put right, found one person who could help with each, and crossed off the last line myself.
1|1|2|I talked the janitor into letting me stay until he locked up, and used every one of those hours.
1|1|1|I put in extra hours when I could, and things slowly got better.
1|1|1|My aunt found someone to help me, and I mostly did as they said.
1|1|0|Luckily, it all worked out in the end.
1|1|0|I stayed positive, because everything happens for a reason.
1|2|1|Now I ask for help in the first week, and not the last.
1|2|1|I still plan each month with a spare week in it, since something will go wrong.
1|2|0|As they say, what doesn't kill you makes you stronger.
1|2|0|I try not to think about it much.
2|0|2|When the clinic bus was canceled, I set up a list of drivers to get our older neighbors to their appointments.
2|0|2|I noticed children doing homework in the laundromat, so I started a reading table there.
2|0|2|Half our street couldn't read their eviction notices, so I began translating them at our kitchen table.
2|0|1|I help to sort donations at the food bank.
2|0|1|I'm an assistant coach for my little sister's soccer team.
2|0|0|I did the volunteering that my school requires.
2|0|0|I went along to a beach cleanup with some friends.
2|1|2|That was three years ago, and I have missed two weekends since.
2|1|2|I have kept it up twice a week since ninth grade, through exams and two moves.
2|1|1|I did it for most of last summer.
2|1|1|I manage about one afternoon a month.
2|1|0|It has only been the once so far, as I've been busy.
2|2|1|I have trained four younger students, who will carry on when I leave.
2|2|1|The checklist that I wrote is now used across the county.
2|2|0|It felt good to give something back.
2|2|0|I hope to do more one day.
3|0|2|I will study civil engineering, because our town has been told to boil its water for six years and I want to know why.
3|0|2|I'm going to train as a midwife, since the nearest one to our valley is ninety minutes away.
3|0|2|I have chosen soil science, after watching the same field yield less in each year of my life.
3|0|1|I'd like to study accounting.
3|0|1|I want to do something in health care, because I like working with people.
3|0|0|I have many passions, and am keeping my options open.
3|0|0|I'll probably take whatever my friends recommend.
3|1|2|I have passed two of the first-year courses at night school, and spent a summer shadowing someone in the job.
3|1|2|I hold an offer from the state university, and have already worked through the first term's reading.
3|1|1|I went to an open day, and spoke to some of the students.
3|1|1|I have started on my applications.
3|1|0|I plan to look at some courses soon.
3|2|1|After I graduate, I mean to apply to the county's two-year trainee program.
3|2|1|Then I'll come home to work, where two employers have already asked me to call.
3|2|0|After that, the sky is the limit.
3|2|0|Who knows where it will lead?
