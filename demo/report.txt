Assigned in 2027-01: 6
Inquiry  Buyer  Area   Grade  Agent  Share
q1       lee    78702  hot    Ana    Downtown
q2       max    78702  cold   Ana    Downtown
q5       kim    78721  cold   Ben    -         returning buyer
q6       pat    78702  hot    Ben    Downtown
q7       quy    78702  hot    Cy     Eastside
q9       lee    78701  cold   Ana    Downtown  returning buyer

Unassigned: 4
Inquiry  Buyer  Area   Grade  Reason
q3       noor   78701  cold   every suitable agent at work is at their cap
q4       olga   78701  hot    every suitable agent at work is at their cap
q8       raj    78701  cold   no suitable agent is at work
q10      sam    78745  hot    nobody has a share of the area

Credits owed: 134.07
Agent  Share             Price  Credit  Leads received/earned
Ana    40% of Downtown  400.00  125.00  hot 1/1.6, cold 2/1.6
Ben    30% of Downtown  300.00    4.17  hot 1/0.9, cold 0/0.6
Cy     30% of Eastside  250.00    4.90  hot 1/0.9, cold 0/0.6
