amendment,councillor,ruling,text
1,Ann Lee,withdrawn,By telephone on 5 January
4,Ann Lee,reworded,"Cut 10,000 from Fees and charges (currently 100,000).
Cut 10,000 from Library (currently 80,000)."
