{"type":"FeatureCollection","features":[
{"type":"Feature","properties":{"kind":"route","name":"Lukasa River"},"geometry":{"type":"LineString","coordinates":[[412000,8560000],[412022,8560077],[412029,8560157],[412022,8560236],[412005,8560315],[411979,8560390],[411949,8560464],[411916,8560537],[411883,8560610],[411854,8560685],[411829,8560761],[411813,8560839],[411805,8560919],[411809,8560999],[411824,8561077],[411851,8561153],[411888,8561224],[411934,8561289],[411987,8561349],[412046,8561403],[412109,8561452],[412174,8561499],[412239,8561545],[412304,8561592],[412367,8561641],[412426,8561695],[412480,8561755],[412525,8561820],[412562,8561892],[412587,8561967],[412600,8562046],[412601,8562126],[412588,8562205],[412565,8562282],[412530,8562354],[412487,8562422],[412438,8562484],[412383,8562542],[412324,8562597],[412263,8562648],[412200,8562698],[412138,8562749],[412077,8562800],[412017,8562853],[411960,8562910],[411908,8562970],[411861,8563035],[411820,8563104],[411788,8563177],[411764,8563253],[411751,8563332],[411749,8563412],[411758,8563492],[411779,8563569],[411811,8563642],[411855,8563709],[411907,8563769],[411968,8563821],[412035,8563865],[412107,8563901],[412181,8563930],[412257,8563954],[412335,8563976],[412411,8563998],[412487,8564023],[412560,8564056],[412628,8564099],[412686,8564154],[412730,8564221],[412756,8564297],[412759,8564376],[412739,8564454],[412699,8564523],[412642,8564579],[412575,8564623],[412501,8564655],[412425,8564680],[412349,8564704],[412274,8564731],[412203,8564768],[412139,8564816],[412087,8564877],[412051,8564949],[412034,8565027],[412035,8565107],[412053,8565185],[412084,8565258],[412125,8565327],[412173,8565391],[412223,8565453],[412274,8565515],[412324,8565577],[412370,8565643],[412411,8565712],[412445,8565784],[412472,8565859],[412491,8565937],[412502,8566016],[412504,8566096],[412499,8566176],[412486,8566255],[412467,8566332],[412441,8566408],[412410,8566482],[412375,8566554],[412335,8566623],[412292,8566691],[412246,8566756],[412197,8566820],[412147,8566882],[412095,8566942],[412042,8567002],[411988,8567062],[411935,8567122],[411884,8567183],[411834,8567246],[411788,8567311],[411746,8567379],[411711,8567451],[411684,8567527],[411668,8567605],[411663,8567685],[411670,8567764],[411692,8567841],[411726,8567914],[411771,8567980],[411825,8568038],[411886,8568090],[411952,8568137],[412018,8568180],[412085,8568225],[412148,8568273],[412206,8568329],[412254,8568393],[412289,8568465],[412306,8568543],[412303,8568623],[412280,8568700],[412239,8568768],[412183,8568825],[412116,8568870],[412043,8568902],[411967,8568925],[411888,8568942],[411810,8568956],[411731,8568970],[411653,8568988],[411577,8569013],[411504,8569046],[411437,8569090],[411379,8569145],[411332,8569210],[411299,8569282],[411282,8569360],[411281,8569440],[411298,8569519],[411331,8569592],[411378,8569657],[411435,8569712],[411502,8569756],[411574,8569791],[411650,8569815],[411729,8569832],[411808,8569844],[411887,8569854],[411966,8569864],[412045,8569879],[412122,8569899],[412196,8569930],[412265,8569971],[412325,8570024],[412373,8570088],[412406,8570161],[412424,8570239],[412426,8570319],[412415,8570398],[412393,8570475],[412364,8570550],[412331,8570623],[412299,8570696],[412269,8570770],[412246,8570847],[412232,8570925],[412228,8571005],[412236,8571085],[412256,8571162],[412288,8571236],[412328,8571305],[412377,8571368],[412432,8571426],[412491,8571480],[412553,8571531],[412617,8571579],[412682,8571625],[412747,8571672],[412813,8571718],[412877,8571765],[412940,8571814],[413002,8571865],[413062,8571918],[413119,8571974],[413175,8572032],[413227,8572093],[413276,8572156],[413321,8572222],[413362,8572290],[413399,8572361],[413431,8572434],[413459,8572510],[413480,8572587],[413497,8572665],[413507,8572744],[413512,8572824],[413511,8572904],[413505,8572984],[413495,8573063],[413480,8573142],[413464,8573220],[413446,8573298],[413429,8573376],[413415,8573455],[413406,8573535],[413406,8573615],[413416,8573694],[413441,8573770],[413482,8573839],[413538,8573896],[413608,8573935],[413686,8573954],[413766,8573949],[413841,8573923],[413908,8573880],[413966,8573824],[414015,8573761],[414061,8573695],[414107,8573630],[414160,8573570],[414222,8573520],[414295,8573487],[414375,8573478],[414453,8573495],[414520,8573538],[414569,8573602],[414595,8573678],[414599,8573757],[414587,8573837],[414565,8573913],[414538,8573988],[414512,8574064],[414493,8574142],[414486,8574222],[414495,8574301],[414524,8574376],[414571,8574440],[414634,8574489],[414709,8574519],[414788,8574528],[414867,8574519],[414943,8574493],[415014,8574455],[415079,8574409],[415139,8574357],[415197,8574302],[415255,8574246],[415314,8574192],[415375,8574141],[415441,8574094],[415510,8574054],[415583,8574021],[415659,8573997],[415737,8573980],[415817,8573972],[415897,8573972],[415976,8573979],[416055,8573993],[416133,8574011],[416210,8574033],[416286,8574058],[416361,8574085],[416436,8574113],[416511,8574142],[416586,8574170],[416661,8574198],[416736,8574225],[416812,8574250],[416889,8574273],[416966,8574294],[417044,8574312],[417122,8574328],[417201,8574341],[417281,8574349],[417361,8574354],[417441,8574355],[417520,8574350],[417600,8574340],[417678,8574323],[417755,8574300],[417829,8574269],[417899,8574232],[417966,8574187],[418027,8574136],[418082,8574078],[418132,8574015],[418175,8573948],[418214,8573878],[418248,8573806],[418282,8573733],[418316,8573661],[418354,8573590],[418400,8573525],[418455,8573466],[418520,8573420],[418594,8573390],[418673,8573380],[418752,8573393],[418825,8573427],[418886,8573478],[418936,8573540],[418977,8573609],[419015,8573679],[419057,8573748],[419108,8573809],[419173,8573856],[419250,8573879],[419329,8573871],[419399,8573832],[419447,8573767],[419466,8573690],[419460,8573610],[419434,8573534],[419396,8573464],[419354,8573396],[419314,8573327],[419281,8573254],[419262,8573176],[419261,8573096],[419280,8573018],[419319,8572949],[419375,8572892],[419444,8572852],[419521,8572829],[419601,8572823],[419681,8572831],[419758,8572851],[419832,8572880],[419904,8572916],[419973,8572956],[420041,8572999],[420108,8573043],[420174,8573087],[420241,8573131],[420310,8573172],[420380,8573211],[420451,8573247],[420525,8573278],[420600,8573305],[420677,8573327],[420756,8573343],[420835,8573352],[420915,8573355],[420995,8573350],[421074,8573338],[421152,8573319],[421227,8573293],[421300,8573260],[421369,8573220],[421435,8573174],[421497,8573124],[421555,8573069],[421610,8573010],[421662,8572949],[421711,8572886],[421759,8572822],[421807,8572758],[421855,8572694],[421905,8572631],[421956,8572570],[422011,8572512],[422070,8572458],[422132,8572408],[422199,8572363],[422269,8572325],[422343,8572294],[422419,8572269],[422496,8572250],[422575,8572236],[422654,8572226],[422734,8572217],[422813,8572207],[422892,8572194],[422970,8572175],[423046,8572149],[423118,8572114],[423184,8572070],[423243,8572016],[423293,8571953],[423332,8571884],[423361,8571809],[423380,8571731],[423389,8571652],[423390,8571572],[423385,8571492],[423376,8571412],[423366,8571333],[423356,8571254],[423348,8571174],[423345,8571094],[423349,8571014],[423363,8570935],[423387,8570859],[423423,8570788],[423472,8570724],[423532,8570672],[423603,8570635],[423680,8570615],[423760,8570613],[423838,8570631],[423910,8570667],[423972,8570717],[424024,8570778],[424065,8570847],[424097,8570920],[424124,8570996],[424151,8571071],[424180,8571146],[424217,8571217],[424265,8571281],[424325,8571333],[424397,8571369],[424476,8571382],[424555,8571372],[424627,8571337],[424686,8571284],[424729,8571216],[424755,8571140],[424767,8571061],[424770,8570981],[424766,8570901],[424762,8570822],[424761,8570742],[424767,8570662],[424783,8570583],[424811,8570508],[424852,8570439],[424904,8570379],[424967,8570330],[425038,8570293],[425114,8570268],[425193,8570256],[425273,8570254],[425353,8570262],[425431,8570277],[425509,8570297],[425585,8570322],[425660,8570349],[425735,8570378],[425809,8570406],[425885,8570434],[425960,8570460],[426037,8570484],[426114,8570505],[426192,8570522],[426271,8570536],[426350,8570546],[426430,8570552],[426510,8570554],[426590,8570552],[426669,8570546],[426749,8570536],[426828,8570522],[426906,8570504],[426983,8570482],[427059,8570458],[427134,8570432],[427209,8570403],[427284,8570375],[427359,8570348],[427435,8570323],[427513,8570303],[427591,8570289],[427671,8570283],[427751,8570288],[427829,8570305],[427904,8570333],[427973,8570374],[428035,8570424],[428088,8570484],[428134,8570550],[428172,8570620],[428205,8570693],[428236,8570767],[428267,8570841],[428301,8570913],[428341,8570982],[428389,8571046],[428446,8571102],[428512,8571148],[428585,8571180],[428663,8571197],[428743,8571197],[428821,8571180],[428895,8571149],[428961,8571104],[429020,8571049],[429070,8570987],[429112,8570919],[429150,8570848],[429184,8570776],[429218,8570703],[429254,8570632],[429295,8570564],[429344,8570500],[429402,8570445],[429469,8570401],[429543,8570372],[429623,8570363],[429702,8570374],[429775,8570406],[429837,8570457],[429882,8570523],[429909,8570598],[429917,8570677],[429909,8570757],[429887,8570834],[429855,8570907],[429817,8570978],[429778,8571047],[429739,8571117],[429704,8571189],[429678,8571265],[429662,8571343],[429660,8571423],[429672,8571502],[429700,8571577],[429741,8571646],[429795,8571705],[429859,8571753],[429929,8571792],[430003,8571821],[430080,8571843],[430159,8571859],[430238,8571873],[430317,8571885],[430395,8571900],[430473,8571917],[430550,8571940],[430625,8571969],[430696,8572004],[430764,8572047],[430826,8572097],[430883,8572154],[430933,8572216],[430977,8572283],[431013,8572354],[431043,8572428],[431067,8572505],[431085,8572583],[431098,8572662],[431107,8572741],[431113,8572821],[431118,8572901],[431122,8572981],[431127,8573061],[431134,8573140],[431145,8573220],[431161,8573298],[431183,8573375],[431213,8573449],[431249,8573520],[431294,8573587],[431345,8573648],[431402,8573704],[431464,8573755],[431530,8573801],[431597,8573844],[431665,8573886],[431733,8573928],[431798,8573974],[431860,8574025],[431916,8574083],[431963,8574147],[432000,8574218],[432025,8574294],[432036,8574373],[432033,8574453],[432015,8574531],[431985,8574605],[431943,8574673],[431891,8574734],[431831,8574788],[431766,8574834],[431696,8574873],[431623,8574905],[431548,8574933],[431471,8574957],[431394,8574978],[431317,8574997],[431239,8575017],[431162,8575037],[431085,8575061],[431010,8575089],[430938,8575122],[430868,8575162],[430804,8575210],[430748,8575267],[430702,8575332],[430669,8575405],[430652,8575483],[430652,8575563],[430672,8575641],[430709,8575711],[430762,8575771],[430827,8575819],[430899,8575853],[430976,8575877],[431054,8575895],[431132,8575911],[431209,8575933],[431282,8575964],[431347,8576011],[431397,8576074],[431425,8576149],[431427,8576229],[431404,8576305],[431359,8576371],[431300,8576425],[431232,8576468],[431162,8576506],[431092,8576544],[431024,8576588],[430964,8576640],[430914,8576703],[430879,8576775],[430859,8576852],[430856,8576932],[430867,8577012],[430889,8577088],[430920,8577162],[430956,8577234],[430994,8577304],[431034,8577373]]}},
{"type":"Feature","properties":{"kind":"branch","name":"Mupani Stream"},"geometry":{"type":"LineString","coordinates":[[412759,8564376],[412854,8564378],[412947,8564397],[413036,8564430],[413122,8564471],[413208,8564511],[413298,8564542],[413392,8564555],[413486,8564543],[413574,8564507],[413651,8564451],[413719,8564385],[413786,8564317],[413859,8564257],[413943,8564212],[414035,8564187],[414129,8564180],[414224,8564187],[414318,8564200],[414412,8564213],[414507,8564222],[414602,8564224],[414697,8564217],[414791,8564202],[414882,8564177],[414971,8564143],[415055,8564098],[415133,8564045],[415207,8563985],[415279,8563923],[415353,8563863],[415434,8563813],[415524,8563783],[415619,8563782],[415709,8563813],[415786,8563869],[415854,8563935],[415927,8563996],[416015,8564032],[416109,8564024],[416190,8563974],[416247,8563898],[416294,8563815]]}},
{"type":"Feature","properties":{"kind":"branch","name":"Kalonga Stream"},"geometry":{"type":"LineString","coordinates":[[413415,8573455],[413323,8573479],[413228,8573482],[413133,8573471],[413040,8573455],[412946,8573440],[412852,8573428],[412757,8573424],[412662,8573428],[412568,8573444],[412478,8573473],[412394,8573518],[412321,8573578],[412261,8573652],[412216,8573736],[412180,8573824],[412143,8573911],[412091,8573991],[412018,8574052],[411930,8574087],[411835,8574098],[411740,8574098],[411646,8574105],[411554,8574130],[411472,8574178],[411404,8574244],[411348,8574321],[411298,8574402],[411247,8574482],[411192,8574560],[411130,8574632],[411060,8574696],[410983,8574752],[410901,8574798],[410814,8574837],[410725,8574870],[410634,8574898],[410543,8574926],[410453,8574957],[410367,8574996],[410286,8575046],[410215,8575109],[410155,8575183]]}},
{"type":"Feature","properties":{"kind":"branch","name":"Sand River"},"geometry":{"type":"LineString","coordinates":[[419444,8572852],[419415,8572761],[419405,8572667],[419411,8572572],[419428,8572479],[419444,8572385],[419447,8572290],[419424,8572198],[419369,8572120],[419290,8572067],[419201,8572035],[419110,8572008],[419024,8571967],[418956,8571900],[418917,8571814],[418905,8571720],[418908,8571625],[418911,8571530],[418904,8571435],[418881,8571343],[418842,8571256],[418791,8571176],[418733,8571101],[418670,8571030],[418604,8570961],[418538,8570893],[418471,8570826],[418404,8570758],[418338,8570690],[418273,8570620],[418212,8570548],[418154,8570472],[418105,8570392],[418066,8570305],[418041,8570213],[418032,8570119],[418034,8570024],[418040,8569929],[418036,8569834],[418009,8569743],[417951,8569667],[417871,8569616],[417783,8569581]]}},
{"type":"Feature","properties":{"kind":"branch","name":"Chiwa Stream"},"geometry":{"type":"LineString","coordinates":[[426590,8570552],[426560,8570642],[426513,8570725],[426451,8570798],[426383,8570864],[426319,8570934],[426275,8571018],[426266,8571113],[426298,8571202],[426357,8571277],[426421,8571347],[426473,8571427],[426492,8571520],[426468,8571611],[426409,8571686],[426332,8571742],[426249,8571789],[426171,8571843],[426104,8571910],[426056,8571992],[426033,8572084],[426033,8572179],[426053,8572272],[426083,8572362],[426117,8572451],[426148,8572541],[426170,8572633],[426179,8572728],[426172,8572822],[426151,8572915],[426116,8573004],[426074,8573088],[426027,8573171],[425981,8573254],[425940,8573340],[425909,8573430],[425891,8573523],[425888,8573618],[425899,8573712],[425920,8573805],[425946,8573896],[425972,8573988],[425991,8574081]]}},
{"type":"Feature","properties":{"kind":"branch","name":"Nsefu Stream"},"geometry":{"type":"LineString","coordinates":[[432025,8574294],[432120,8574285],[432214,8574299],[432303,8574332],[432386,8574377],[432469,8574424],[432557,8574460],[432651,8574475],[432743,8574454],[432820,8574399],[432871,8574319],[432901,8574229],[432928,8574137],[432972,8574053],[433046,8573993],[433138,8573972],[433232,8573988],[433321,8574022],[433411,8574051],[433506,8574059],[433598,8574036],[433680,8573988],[433753,8573927],[433823,8573863],[433897,8573803],[433977,8573752],[434062,8573710],[434151,8573677],[434242,8573651],[434335,8573629],[434428,8573611],[434522,8573595],[434616,8573582],[434710,8573570],[434805,8573559],[434899,8573549],[434993,8573538],[435087,8573524],[435181,8573506],[435272,8573479],[435359,8573441],[435439,8573390],[435509,8573326]]}},
{"type":"Feature","properties":{"kind":"branch","name":"Dry Creek"},"geometry":{"type":"LineString","coordinates":[[420633,8569601],[420536,8569641],[420434,8569674],[420336,8569713],[420253,8569771],[420186,8569849],[420126,8569936],[420059,8570013],[419970,8570064],[419859,8570085],[419735,8570091],[419616,8570104],[419522,8570147],[419458,8570229],[419418,8570341],[419384,8570460],[419337,8570564],[419267,8570638],[419176,8570686],[419078,8570724],[418986,8570771],[418911,8570838],[418850,8570924],[418795,8571016],[418733,8571101]]}},
{"type":"Feature","properties":{"kind":"branch","name":"Hippo Channel"},"geometry":{"type":"LineString","coordinates":[[419521,8572829],[419606,8572722],[419692,8572622],[419779,8572524],[419864,8572422],[419949,8572311],[420031,8572191],[420113,8572070],[420197,8571957],[420285,8571865],[420378,8571800],[420476,8571764],[420579,8571752],[420685,8571751],[420790,8571750],[420894,8571737],[420994,8571710],[421092,8571672],[421190,8571633],[421291,8571606],[421396,8571602],[421506,8571628],[421622,8571681],[421742,8571754],[421863,8571835],[421985,8571915],[422104,8571987],[422222,8572050],[422339,8572108],[422456,8572168],[422575,8572236]]}},
{"type":"Feature","properties":{"kind":"water","name":"Heron Lagoon"},"geometry":{"type":"Polygon","coordinates":[[[410702,8569423],[410632,8569436],[410562,8569387],[410500,8569297],[410447,8569191],[410402,8569073],[410376,8568935],[410380,8568791],[410412,8568669],[410448,8568580],[410462,8568493],[410455,8568368],[410452,8568202],[410477,8568043],[410534,8567940],[410608,8567907],[410685,8567929],[410759,8567993],[410820,8568103],[410857,8568253],[410867,8568411],[410867,8568541],[410879,8568644],[410909,8568750],[410939,8568882],[410942,8569023],[410913,8569139],[410865,8569220],[410814,8569288],[410763,8569362],[410702,8569423]],[[410714,8568797],[410680,8568793],[410644,8568780],[410606,8568742],[410564,8568686],[410573,8568639],[410612,8568639],[410637,8568632],[410671,8568635],[410722,8568668],[410736,8568728],[410730,8568770],[410714,8568797]]]}},
{"type":"Feature","properties":{"kind":"water","name":"Long Pan"},"geometry":{"type":"Polygon","coordinates":[[[423212,8570275],[423232,8570322],[423168,8570403],[423039,8570493],[422902,8570570],[422798,8570627],[422724,8570680],[422649,8570738],[422554,8570798],[422449,8570847],[422345,8570882],[422242,8570914],[422134,8570943],[422035,8570957],[421971,8570945],[421950,8570906],[421955,8570857],[421963,8570807],[421981,8570750],[422039,8570679],[422150,8570603],[422289,8570541],[422414,8570502],[422508,8570475],[422590,8570439],[422686,8570389],[422798,8570338],[422914,8570299],[423026,8570274],[423131,8570263],[423212,8570275]]]}},
{"type":"Feature","properties":{"kind":"water","name":"Lily Pan"},"geometry":{"type":"Polygon","coordinates":[[[429773,8572929],[429783,8572973],[429773,8573017],[429737,8573055],[429688,8573086],[429639,8573117],[429586,8573155],[429518,8573192],[429433,8573207],[429350,8573189],[429293,8573142],[429264,8573087],[429249,8573039],[429238,8573000],[429228,8572964],[429224,8572929],[429221,8572893],[429210,8572850],[429200,8572795],[429211,8572733],[429263,8572683],[429347,8572664],[429437,8572676],[429512,8572703],[429575,8572728],[429633,8572749],[429686,8572774],[429724,8572809],[429745,8572850],[429758,8572889],[429773,8572929]]]}},
{"type":"Feature","properties":{"kind":"track","name":"River Road"},"geometry":{"type":"LineString","coordinates":[[412818,8559942],[412710,8560425],[412732,8560833],[412893,8561229],[412870,8561614],[412839,8561982],[412954,8562318],[413013,8562701],[413062,8563068],[413126,8563431],[413179,8563828],[413187,8564199],[413133,8564561],[413038,8564945],[412957,8565340],[412924,8565732],[412922,8566109],[412911,8566448],[412870,8566781],[412816,8567147],[412792,8567512],[412827,8567856],[412887,8568176],[412912,8568472],[412904,8568766],[412900,8569075],[412922,8569400],[412973,8569715],[413041,8570016],[413102,8570315],[413150,8570634],[413236,8570954],[413389,8571239],[413604,8571489],[413822,8571711],[414005,8571932],[414178,8572164],[414351,8572372],[414541,8572549],[414730,8572702],[414899,8572848],[415065,8573001],[415262,8573150],[415499,8573260],[415762,8573302],[416042,8573279],[416328,8573237],[416622,8573210],[416917,8573166],[417214,8573072],[417539,8572950],[418594,8573390],[419273,8574331],[419620,8574231],[419977,8574121],[420358,8574007],[420752,8573902],[421127,8573803],[421452,8573691],[421737,8573517],[422028,8573279],[422338,8573056],[422666,8572886],[422982,8572745],[423268,8572588],[423553,8572410],[423860,8572235],[424181,8572090],[424489,8571987],[424768,8571911],[425016,8571826],[425258,8571709],[425522,8571593],[425815,8571517],[426131,8571489],[426442,8571482],[426740,8571458],[427059,8571422],[427374,8571427],[427662,8571496],[427923,8571611],[428152,8571720],[428380,8571793],[428632,8571856],[428892,8571939],[429134,8572055],[429349,8572203],[429546,8572362],[429729,8572527],[429874,8572719],[429965,8572957],[430010,8573226],[430015,8573503],[430042,8573768],[430145,8574033],[430275,8574303],[430369,8574552],[430433,8574829],[430493,8575173],[430512,8575458],[430388,8575711],[430190,8575999],[430173,8576295],[430181,8576584],[429976,8576984]]}},
{"type":"Feature","properties":{"kind":"track","name":"Airstrip Track"},"geometry":{"type":"LineString","coordinates":[[412870,8566781],[413012,8566855],[413144,8566946],[413272,8567041],[413407,8567127],[413555,8567188],[413712,8567218],[413872,8567224],[414032,8567221],[414192,8567224],[414350,8567247],[414503,8567294],[414649,8567360],[414789,8567439],[414926,8567522],[415064,8567602],[415206,8567676],[415351,8567742],[415501,8567798],[415654,8567846],[415809,8567886]]}},
{"type":"Feature","properties":{"kind":"track","name":"Scouts’ Path"},"geometry":{"type":"LineString","coordinates":[[425016,8571826],[425083,8571971],[425123,8572126],[425152,8572283],[425196,8572437],[425270,8572579],[425379,8572697],[425510,8572787],[425650,8572866],[425783,8572954],[425899,8573065],[425993,8573194],[426071,8573334],[426145,8573476],[426225,8573615],[426312,8573748],[426408,8573877],[426509,8574001],[426614,8574121],[426723,8574239],[426835,8574353]]}},
{"type":"Feature","properties":{"kind":"boundary","name":"Lukasa Game Reserve"},"geometry":{"type":"Polygon","coordinates":[[[408603,8562365],[413629,8562114],[413694,8568959],[415977,8571462],[421172,8570544],[428999,8569424],[433671,8575140],[428084,8575375],[426982,8575780],[413318,8578366],[408603,8562365]]]}},
{"type":"Feature","properties":{"kind":"site","name":"Main Gate"},"geometry":{"type":"Point","coordinates":[412954,8562318]}},
{"type":"Feature","properties":{"kind":"site","name":"Camp 1"},"geometry":{"type":"Point","coordinates":[411921,8563930]}},
{"type":"Feature","properties":{"kind":"site","name":"Camp 2"},"geometry":{"type":"Point","coordinates":[414299,8573374]}},
{"type":"Feature","properties":{"kind":"site","name":"Camp 3"},"geometry":{"type":"Point","coordinates":[424165,8571054]}},
{"type":"Feature","properties":{"kind":"site","name":"Camp 10"},"geometry":{"type":"Point","coordinates":[431676,8576252]}},
{"type":"Feature","properties":{"kind":"site","name":"Hippo Pool"},"geometry":{"type":"Point","coordinates":[412452,8565933]}},
{"type":"Feature","properties":{"kind":"site","name":"Fig Tree Hide"},"geometry":{"type":"Point","coordinates":[411652,8568122]}},
{"type":"Feature","properties":{"kind":"site","name":"Bee-eater Bank"},"geometry":{"type":"Point","coordinates":[412035,8569849]}},
{"type":"Feature","properties":{"kind":"site","name":"Old Ferry"},"geometry":{"type":"Point","coordinates":[412323,8571393]}},
{"type":"Feature","properties":{"kind":"site","name":"Baobab Lookout"},"geometry":{"type":"Point","coordinates":[412759,8574241]}},
{"type":"Feature","properties":{"kind":"site","name":"Crocodile Bend"},"geometry":{"type":"Point","coordinates":[415577,8574071]}},
{"type":"Feature","properties":{"kind":"site","name":"Lukasa Ford"},"geometry":{"type":"Point","coordinates":[418594,8573390]}},
{"type":"Feature","properties":{"kind":"site","name":"Salt Lick"},"geometry":{"type":"Point","coordinates":[420025,8572658]}},
{"type":"Feature","properties":{"kind":"site","name":"Ranger Post North"},"geometry":{"type":"Point","coordinates":[421939,8573202]}},
{"type":"Feature","properties":{"kind":"site","name":"Élan Spring"},"geometry":{"type":"Point","coordinates":[423450,8572731]}},
{"type":"Feature","properties":{"kind":"site","name":"Snare Thicket"},"geometry":{"type":"Point","coordinates":[425114,8569782]}},
{"type":"Feature","properties":{"kind":"site","name":"Twin Rocks"},"geometry":{"type":"Point","coordinates":[428100,8570395]}},
{"type":"Feature","properties":{"kind":"site","name":"Radio Mast"},"geometry":{"type":"Point","coordinates":[428717,8571838]}},
{"type":"Feature","properties":{"kind":"site","name":"Skimmer Sands"},"geometry":{"type":"Point","coordinates":[429622,8571388]}},
{"type":"Feature","properties":{"kind":"site","name":"Waterhole"},"geometry":{"type":"Point","coordinates":[431623,8572318]}},
{"type":"Feature","properties":{"kind":"site","name":"Waterhole"},"geometry":{"type":"Point","coordinates":[411490,8561491]}},
{"type":"Feature","properties":{"kind":"site","name":"Zebra Crossing"},"geometry":{"type":"Point","coordinates":[431636,8573892]}},
{"type":"Feature","properties":{"kind":"site","name":"Otter Rapids"},"geometry":{"type":"Point","coordinates":[416808,8574210]}},
{"type":"Feature","properties":{"kind":"site","name":"Fuel Store"},"geometry":{"type":"Point","coordinates":[412157,8564020]}},
{"type":"Feature","properties":{"kind":"site","name":"Park Headquarters"},"geometry":{"type":"Point","coordinates":[419433,8568116]}}
]}
