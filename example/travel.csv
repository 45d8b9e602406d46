person,since,zone
Bo,2027-01-04T14:00-05:00,America/New_York
