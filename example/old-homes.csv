home,insured,address,rebuild_cost,deductible,occupancy,roof_age,coastal,sump_pump,scheduled_jewelry,jewelry_value
H-1000,Ruth Adler,"3 Pond Street, Fairview",260000,1000,owner,11,no,no,no,
H-1001,Ada Okafor,"12 Elm Street, Fairview",300000,1000,owner,5,no,no,no,
H-1002,Luis Peña,"4 Harbor Road, Port Ellis",485000,2500,owner,16,yes,yes,no,
