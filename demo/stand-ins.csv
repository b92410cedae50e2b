phone,speaks,seconds_to_answer,calls
202-555-0101,es en,15,0 4 #
202-555-0102,zh,80,5 #
202-555-0103,en,10,voicemail
202-555-0113,en,5,7 #
202-555-0104,en,20,voicemail
202-555-0105,en,20,4
202-555-0106,fr,30,busy; 1 #
202-555-0108,en,25,no answer; no answer; no answer; 0 #
202-555-0109,en,10,2 #
202-555-0110,en,10,5 * 1 #
