version,question,options,answer
A,q1,ABCD,A
A,q2,ABCD,A
A,q3,ABCD,A
A,q4,ABCD,A
A,q5,ABCD,A
A,q6,ABCD,A
A,q7,ABCD,A
A,q8,ABCD,A
A,q9,ABCD,A
A,q10,ABCD,A
A,q11,ABCD,A
A,q12,ABCD,A
A,q13,ABCD,A
A,q14,ABCD,A
A,q15,ABCD,A
A,q16,ABCD,A
A,q17,ABCD,A
A,q18,ABCD,A
A,q19,ABCD,A
A,q20,ABCD,A
A,q21,ABCD,A
A,q22,ABCD,A
A,q23,ABCD,A
B,articles,ABCD,A
B,négation,ABCD,A
