28 '
32 ,.ijl·ìíîïĩīĭįıĵĺļ·іїј
34 -/:;\|¦ł‘’‚
36 ŀ
38 ſ
40 ()I[]ÌÍÎÏĨĪĬĮİΐΙΪίιϊІЇ‹›
42 !Jft¡²³¹ĴľţŧțЈ
44 ť
46 "
48 rªºŕŗř
50 *_`§¨¯°´¸–†‡
52 sśŝşšșέεѕ“”„
54 ?z¿źżžгѓґ
56 cçćĉċčĳζξςτзстьэє
58 vxyýÿŷΊβвх
60 aeàáâãäåèéêëāăąēĕėęěήγηρаеуѐёў•
62 ko«»ðòóôõöøķĸōŏőΰδθνουχϋόύбдо
64 $0123456789bdgpq{}¢£¤¥¶þđĝğġģκλЗклръяђќ€
66 hnuµñùúûüďĥħńņňŋũūŭůűųμπцћџ
68 LPTÞßĹĻĽĿŁŢŤŦȚΡΤάαЃГРТЬийнпчѝҐ
70 FSZŚŜŞŠŹŻŽȘΓΖσφЅ
72 ΞΣ
74 ABEVXYÀÁÂÃÄÅÈÉÊËÝĀĂĄĒĔĖĘĚŶŸΆΑΒΔΕΛΥΧΫЀЁЎБВЕУХ
76 KRĶŔŖŘΚА
78 CÇĆĈĊČЄЌКСЧЭм
80 GĜĞĠĢψЂЪфы
82 DOQÐÒÓÔÕÖØĎĐĲŌŎŐΘΟΦωώДОЯ
84 #+<=>^~¬±×÷ΌΩЛФ
86 UwÙÚÛÜŊŨŪŬŮŰŲΏљњ
88 HNÑĤĦŃŅŇŉΗΝΠΨЋЍЏИЙНПЦю
90 &ΈΎ
92 ж
94 æшщ
96 %m
98 ¼½¾ŵ
100 @©®œЫ—…
102 Æ
104 MWŴΉΜМ
110 Љ
112 Њ
114 ŒЖ
116 ШЩ
120 Ю
134 ǅǲ
136 Ѭ‰
138 ⅒
142 ꚘꝎ
144 ⟵⟶⟷⟸⟹⟺⟻⟼⟽⟾⟿
146 ⌨
150 ǄǱ
152 ⨌
154 ⅷ
158 Ⅷ
174 ‱
