person,device,start,end,steps
Ann,iPhone,2027-01-04T08:10Z,2027-01-04T08:40Z,2700
Ann,iPhone,2027-01-04T12:00Z,2027-01-04T12:40Z,4000
Ann,iPhone,2027-01-04T23:50Z,2027-01-05T00:20Z,1000
