id,name,address,phone,language,backup_name,backup_phone,backup_language
101,Rosa Ibáñez,12 Elm St,(202) 555-0101,Spanish,,,
102,Tom Ibáñez,12 Elm St,+1 202 555 0101,English,,,
103,Mei Chen,4 Harbor Rd,202-555-0102,Chinese,,,
104,Walter Boyd,77 Mill Ln,202-555-0103,,Dana Boyd,202-555-0113,
105,Edith Marsh,9 Quarry St,202-555-0104,,,,
106,Frank Okafor,30 Pine Ave,202-555-0105,,,,
107,Odile Roy,2 Chapel Ct,202-555-0106,French,,,
108,Lito Reyes,51 Birch St,202-555-0107,Tagalog,,,
109,Hazel Finch,8 Canal St,202-555-0108,,,,
110,George Pike,16 Depot Rd,202-555-0109,,,,
111,June Abbott,3 Orchard Way,202-555-0110,,,,
