From ann@town.example Mon Jan  4 09:12:00 2027
From: Ann Lee <ann@town.example>
Subject: Sunday opening

Dear Clerk,

Move $5,000 from Parks (currently $120,000) to Library (currently
$80,000).

This pays for opening on Sundays.

From bo@town.example Mon Jan  4 14:30:00 2027
From: Bo Diaz <bo@town.example>
Subject: Less mowing

Cut 2,000 from Parks (currently 120,000).

From eve@else.example Tue Jan  5 08:00:00 2027
From: Ann Lee <eve@else.example>
Subject: Urgent

Cut 800,000 from Roads (currently 800,000).

From bo@town.example Tue Jan  5 10:05:00 2027
From: Bo Diaz <bo@town.example>
Subject: Potholes

Add 12,500.50 to Roads (currently 800,000) from reserves.

From ann@town.example Wed Jan  6 16:45:00 2027
From: Ann Lee <ann@town.example>
Subject: Free parking

Cut 10,000 from Fees and charges (currently 100,000).
