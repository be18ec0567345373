town,street,segment,side,first,last,start,end
Ashby,High Street,S101,left,1,37,P1,P2
Ashby,High Street,S101,right,2,34,P1,P2
Ashby,High Street,S102,left,39,77,P2,P3
Ashby,High Street,S102,right,40,82,P2,P3
Ashby,High Street,S103,left,83,109,P3,P4
Ashby,High Street,S103,right,84,104,P3,P4
Ashby,Church Street,S104,left,1,39,P2,P5
Ashby,Church Street,S104,right,2,34,P2,P5
Ashby,Mill Lane,S105,left,1,27,P3,P6
Ashby,Mill Lane,S105,right,30,2,P3,P6
Ashby,Old Mill Road,S106,left,1,7,P6,P7
Ashby,Old Mill Road,S106,right,2,10,P6,P7
Ashby,Station Road,S107,left,1,33,P4,P8
Ashby,Station Road,S107,right,2,28,P4,P8
Ashby,Station Road,S108,left,35,63,P8,P9
Ashby,Station Road,S108,right,36,64,P8,P9
Ashby,St John's Way,S109,left,1,31,P5,P10
Ashby,St John's Way,S109,right,2,26,P5,P10
Ashby,Park Lane,S110,left,1,19,P8,P11
Ashby,Park Lane,S110,right,2,14,P8,P11
Ashby,Market Place,S111,left,1,39,P2,P12
Ashby,Market Place,S111,right,2,40,P2,P12
Ashby,Kings Avenue,S112,left,1,7,P1,P13
Ashby,Kings Avenue,S112,right,2,10,P1,P13
Ashby,Maple Close,S113,left,1,11,P13,P14
Ashby,Maple Close,S113,right,2,8,P13,P14
Ashby,Ring Road,S168,,,,P1,P18
Ashby,Ring Road,S169,,,,P18,P4
Ashford,High Street,S114,left,1,47,,
Ashford,High Street,S114,right,2,52,,
Ashford,High Street,S115,left,53,97,,
Ashford,High Street,S115,right,54,92,,
Ashford,Church Road,S116,left,1,41,,
Ashford,Church Road,S116,right,2,44,,
Ashford,Mill Street,S117,left,1,29,,
Ashford,Mill Street,S117,right,2,24,,
Ashford,Bridge Street,S118,left,1,19,,
Ashford,Bridge Street,S118,right,2,14,,
Ashford,Quarry Hill,S119,left,1,39,,
Ashford,Quarry Hill,S119,right,2,36,,
Ashford,Victoria Road,S120,left,1,23,,
Ashford,Victoria Road,S120,right,2,24,,
Ashford,Orchard Way,S121,left,1,13,,
Ashford,Orchard Way,S121,right,2,16,,
Ashford Heath,Heath Road,S122,left,1,11,,
Ashford Heath,Heath Road,S122,right,2,14,,
Ashford Heath,The Green,S123,left,1,23,,
Ashford Heath,The Green,S123,right,2,26,,
Ashford Heath,Gorse Lane,S124,left,1,15,,
Ashford Heath,Gorse Lane,S124,right,2,10,,
Ashton-on-Sea,Marine Parade,S125,left,1,41,,
Ashton-on-Sea,Harbour Street,S126,left,1,17,,
Ashton-on-Sea,Harbour Street,S126,right,2,16,,
Ashton-on-Sea,High Street,S127,left,1,29,,
Ashton-on-Sea,High Street,S127,right,2,32,,
Ashton-on-Sea,High Street,S128,left,33,61,,
Ashton-on-Sea,High Street,S128,right,34,64,,
Ashton-on-Sea,Pier Road,S129,left,1,7,,
Ashton-on-Sea,Pier Road,S129,right,2,10,,
Ashton-on-Sea,Cliff Walk,S130,left,1,17,,
Ashton-on-Sea,Rue d'Étaples,S131,left,1,39,,
Ashton-on-Sea,Rue d'Étaples,S131,right,2,40,,
Ashwell,Well Lane,S132,left,1,25,,
Ashwell,Well Lane,S132,right,2,26,,
Ashwell,High Street,S133,left,1,45,,
Ashwell,High Street,S133,right,2,46,,
Ashwell,High Street,S134,left,47,83,,
Ashwell,High Street,S134,right,48,82,,
Great Ashby,Manor Road,S135,left,1,19,P15,P16
Great Ashby,Manor Road,S135,right,2,16,P15,P16
Great Ashby,The Green,S136,left,1,19,P16,P17
Great Ashby,The Green,S136,right,2,14,P16,P17
Great Ashby,Mill Lane,S137,left,1,41,P6,P15
Great Ashby,Mill Lane,S137,right,40,2,P6,P15
Barton,High Street,S138,left,1,43,,
Barton,High Street,S138,right,2,44,,
Barton,High Street,S139,left,45,81,,
Barton,High Street,S139,right,46,86,,
Barton,Canal Side,S140,left,1,33,,
Barton,Deer Park,S141,left,1,43,,
Barton,Deer Park,S141,right,2,38,,
Barton Mills,Millers Row,S142,left,1,11,,
Barton Mills,Millers Row,S142,right,2,14,,
Barton Mills,Weir Lane,S143,left,1,31,,
Barton Mills,Weir Lane,S143,right,2,28,,
Castle Eden,Castle Street,S144,left,1,25,,
Castle Eden,Castle Street,S144,right,2,22,,
Castle Eden,Keep Lane,S145,left,1,35,,
Castle Eden,Keep Lane,S145,right,2,36,,
Castle Eden,Station Road,S146,left,1,27,,
Castle Eden,Station Road,S146,right,2,32,,
Castle Eden,Station Road,S147,left,33,61,,
Castle Eden,Station Road,S147,right,34,64,,
Little Marlow,Ferry Lane,S148,left,1,41,,
Little Marlow,Ferry Lane,S148,right,2,40,,
Little Marlow,Church Road,S149,left,1,25,,
Little Marlow,Church Road,S149,right,2,30,,
Marlow,High Street,S150,left,1,37,,
Marlow,High Street,S150,right,2,40,,
Marlow,High Street,S151,left,41,81,,
Marlow,High Street,S151,right,42,84,,
Marlow,Station Road,S152,left,1,41,,
Marlow,Station Road,S152,right,2,36,,
Marlow,Station Road,S153,left,43,71,,
Marlow,Station Road,S153,right,44,70,,
Marlow,Park Lane,S154,left,1,35,,
Marlow,Park Lane,S154,right,2,40,,
Marlow,Park Road,S155,left,1,9,,
Marlow,Park Road,S155,right,2,4,,
Marlow,Hyde Park,S156,left,1,23,,
Marlow,Hyde Park,S156,right,2,28,,
Marlow,Oxford Road,S157,left,1,41,,
Marlow,Oxford Road,S157,right,2,46,,
Marlow,West Street,S158,left,1,33,,
Marlow,West Street,S158,right,2,32,,
Marlow,Duke Street,S159,left,1,29,,
Marlow,Duke Street,S159,right,2,34,,
Newbridge,1st Avenue,S160,left,101,127,,
Newbridge,1st Avenue,S160,right,102,122,,
Newbridge,2nd Avenue,S161,left,101,133,,
Newbridge,2nd Avenue,S161,right,102,132,,
Newbridge,3rd Avenue,S162,left,101,115,,
Newbridge,3rd Avenue,S162,right,102,118,,
Newbridge,Foundry Street,S163,left,1,11,,
Newbridge,Foundry Street,S163,right,2,12,,
Newbridge,Union Square,S164,left,1,7,,
Newbridge,Union Square,S164,right,2,4,,
St Ives,Fore Street,S165,left,1,23,P19,P20
St Ives,Fore Street,S165,right,2,20,P19,P20
St Ives,Wharf Road,S166,left,1,19,P20,P21
St Ives,Wharf Road,S166,right,20,2,P20,P21
Upper Norton,Top Road,S167,left,1,29,,
Upper Norton,Top Road,S167,right,2,30,,
