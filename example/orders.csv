id,amount,due,note
1,12.50,2027-01-31,"Ring twice,
then wait"
2,n/a,2027-02-30,
3,7,2027-03-01,
