THE ASHBY ROWING CLUB

I. The Early Years

The club was founded in 1887 by 14 men from the tannery.1 They had
2 boats, bought for £12.10 each, and a shed 1.3 miles below the weir.
The first regatta was held in 1889.2 Some 3,000 people came, and the
Mercury called it "a credit to the town."3 The second was rained off.

__________
1 Minutes, 3 May 1887.
2 Programme in the club's archive. The race for
4 oars was not rowed.
3 Ashby Mercury, 12 August 1889.

- 1 -
The shed was swept away in the flood of 1894, and under Rule4 each
member paid 5 shillings towards a new one. The boathouse that
replaced it stil1 stands.S Its balcony was added in 19086 and paid for
by the brewery." The members' room followed.

__________
4 Told to the author by Mrs Hale.
5 It was listed in 1974.
6 Accounts, 1908, p.7.
7 The brewer's son rowed at bow in the crew that won at Henley,
and he is said to have

- 2 -
II. Between the Wars

Only 9 of the 31 members who went to France came back.l The club
did not race again until 1921, when women were first admitted2 and
the subscription rose to £1.3 a year. By 1930 it had a new eight.8

__________
steered the brewery's barge as well.
1 Their names are on the board in the boathouse.
Z Minutes, 2 March 1921.   3 Accounts, 1930.

- 3 -
