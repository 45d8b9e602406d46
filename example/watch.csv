person,device,start,end,steps
Ann,Apple Watch,2027-01-04T08:00Z,2027-01-04T08:30Z,3000
Ann,Apple Watch,2027-01-04T08:00Z,2027-01-04T08:30Z,3000
Ann,Apple Watch,2027-01-04T09:00Z,2027-01-04T17:00Z,0
Bo,Pixel Watch,2027-01-04T07:00Z,2027-01-04T08:00Z,2500
Bo,Pixel Watch,2027-01-05T01:00Z,2027-01-05T02:00Z,5000
