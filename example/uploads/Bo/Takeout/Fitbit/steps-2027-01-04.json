[
  {"dateTime": "01/03/27 09:00:00", "value": "70"},
  {"dateTime": "01/04/27 09:00:00", "value": "100"},
  {"dateTime": "01/05/27 01:00:00", "value": "90"}
]
