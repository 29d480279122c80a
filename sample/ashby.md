THE ASHBY ROWING CLUB

I. The Early Years

The club was founded in 1887 by 14 men from the tannery.[^1] They had
2 boats, bought for £12.10 each, and a shed 1.3 miles below the weir.
The first regatta was held in 1889.[^2] Some 3,000 people came, and the
Mercury called it "a credit to the town."[^3] The second was rained off.

[^1]: Minutes, 3 May 1887.

[^2]: Programme in the club's archive. The race for
    4 oars was not rowed.

[^3]: Ashby Mercury, 12 August 1889.

\- 1 -

The shed was swept away in the flood of 1894, and under Rule4 each
member paid 5 shillings towards a new one. The boathouse that
replaced it stil1 stands.[^5] Its balcony was added in 1908[^6] and paid for
by the brewery.[^7] The members' room followed.

> **Note without a marker:** 4 Told to the author by Mrs Hale.

[^5]: It was listed in 1974.

[^6]: Accounts, 1908, p.7.

[^7]: The brewer's son rowed at bow in the crew that won at Henley,
    and he is said to have
    steered the brewery's barge as well.

\- 2 -

II. Between the Wars

Only 9 of the 31 members who went to France came back.[^2-1] The club
did not race again until 1921, when women were first admitted[^2-2] and
the subscription rose to £1.3 a year. By 1930 it had a new eight.[^2-3]

[^2-1]: Their names are on the board in the boathouse.

[^2-2]: Minutes, 2 March 1921.

[^2-3]: Accounts, 1930.

\- 3 -
