G001
  keep        Bay Rail Aoba-Minato       6-month pass from 2027-04-01                       0
  surrender   City Bus Minato-Institute  6-month pass from 2027-04-01, on 2027-05-28  -22,560
  buy         City Bus Kawabe-Plant      1-month pass from 2027-06-07                  10,200
  buy         City Bus Kawabe-Plant      1-month pass from 2027-07-07                  10,200
  buy         City Bus Kawabe-Plant      1-month pass from 2027-08-31                  10,200
  pay fares   City Bus Minato-Institute  1 round trip, on                                 440
                                         2027-05-31
  pay fares   City Bus Kawabe-Plant      15 round trips, on                             7,500
                                         2027-06-01 2027-06-02 2027-06-03 2027-06-04
                                         2027-08-16 2027-08-17 2027-08-18 2027-08-19
                                         2027-08-20 2027-08-23 2027-08-24 2027-08-25
                                         2027-08-26 2027-08-27 2027-08-30
  adjustment                                                                           15,980

G002
  surrender   Bay Rail Aoba-Minato  6-month pass from 2027-04-01, on 2027-05-31  -27,780
  pay fares   Bay Rail Aoba-Minato  2 round trips, on                              1,320
                                    2027-06-01 2027-06-02
  adjustment                                                                     -26,460
