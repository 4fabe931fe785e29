id,at,buyer,area,grade,language
q1,2027-01-04T09:15:00-06:00,lee,78702,hot,en
q2,2027-01-04T10:40:00-06:00,max,78702,cold,en
q3,2027-01-04T11:05:00-06:00,noor,78701,cold,es
q4,2027-01-04T14:30:00-06:00,olga,78701,hot,es
q5,2027-01-05T09:50:00-06:00,kim,78721,cold,
q6,2027-01-05T13:00:00-06:00,pat,78702,hot,en
q7,2027-01-06T10:10:00-06:00,quy,78702,hot,vi
q8,2027-01-06T20:45:00-06:00,raj,78701,cold,en
q9,2027-01-07T12:20:00-06:00,lee,78701,cold,en
q10,2027-01-08T16:00:00-06:00,sam,78745,hot,en
