home,insured,address,rebuild_cost,deductible,occupancy,roof_age,coastal,sump_pump,scheduled_jewelry,jewelry_value
H-1001,Ada Okafor,"12 Elm Street, Fairview",300000,1000,owner,6,no,no,no,
H-1002,Luis Peña,"4 Harbor Road, Port Ellis",485000,2500,owner,17,yes,yes,yes,18250
H-1003,Mei Tanaka,"88 Mill Lane, Fairview",220000,1000,rented,9,yes,no,no,
H-1004,Sam Reilly,"7 Orchard Way, Fairview",350000,1000,rented,3,no,no,yes,9000
