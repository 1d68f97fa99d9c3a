# What the underwriters have to know about each home. Each fact is a column of homes.csv.
fact insured: text
fact address: text
fact rebuild_cost: money
fact deductible: money
fact occupancy: one of owner, seasonal, rented
fact roof_age: whole number
fact coastal: yes or no
fact sump_pump: yes or no
fact scheduled_jewelry: yes or no
fact jewelry_value: money
