family,name,calendar,custom
F1,Mistry,Shahenshahi,Full
F2,Irani,Kadmi,Full
F3,Daruwalla,Fasli,Short
F4,Patel,Shahenshahi,Short
