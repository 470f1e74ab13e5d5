2.404825558 5.520078110 8.653727913 11.791534439 14.930917708 18.071063968 21.211636630 24.352471531 27.493479132 30.634606468 33.775820214 36.917098354 40.058425765 43.199791713 46.341188372 49.482609897 52.624051841 55.765510755 58.906983926 62.048469190 65.189964800 68.331469330 71.472981604 74.614500644 77.756025630
3.831705970 7.015586670 10.173468135 13.323691936 16.470630051 19.615858510 22.760084381 25.903672088 29.046828535 32.189679911 35.332307550 38.474766235 41.617094213 44.759318998 47.901460887 51.043535184 54.185553641 57.327525438 60.469457845 63.611356698 66.753226734 69.895071837 73.036895226 76.178699585 79.320487175
5.135622302 8.417244140 11.619841172 14.795951782 17.959819495 21.116997053 24.270112314 27.420573550 30.569204496 33.716519509 36.862856511 40.008446733 43.153453778 46.297996677 49.442164110 52.586023507 55.729627053 58.873015773 62.016222359 65.159273191 68.302189784 71.444989866 74.587688174 77.730297057
6.380161896 9.761023130 13.015200722 16.223466160 19.409415226 22.582729593 25.748166699 28.908350781 32.064852407 35.218670739 38.370472435 41.520719670 44.669743117 47.817785692 50.965029906 54.111615570 57.257651604 60.403224138 63.548402179 66.693241667 69.837788438 72.982080400 76.126149185 79.270021390
7.588342435 11.064709489 14.372536672 17.615966050 20.826932957 24.019019525 27.199087766 30.371007667 33.537137712 36.699001129 39.857627302 43.013737723 46.167853513 49.320360686 52.471551398 55.621650910 58.770835740 61.919246204 65.066995256 68.214174861 71.360860665 74.507115461 77.652991815
8.771483816 12.338604197 15.700174080 18.980133875 22.217799897 25.430341154 28.626618307 31.811716724 34.988781295 38.159868562 41.326383254 44.489319123 47.649399807 50.807165203 53.963026558 57.117302782 60.270245073 63.422054046 66.572891887 69.722891162 72.872161297 76.020793431 79.168864087
9.936109524 13.589290171 17.003819668 20.320789214 23.586084436 26.820151983 30.033722387 33.233041763 36.422019668 39.603239416 42.778481613 45.949015998 49.115773725 52.279453904 55.440592069 58.599605631 61.756824902 64.912514785 68.066890268 71.220127696 74.372373109 77.523748502
11.086370019 14.821268727 18.287582832 21.641541020 24.934927888 28.191188459 31.422794192 34.637089352 37.838717383 41.030773692 44.215408505 47.394165756 50.568184680 53.738325372 56.905249992 60.069476998 63.231418369 66.391405760 69.549709272 72.706551172 75.862116076 79.016558633
12.225092264 16.037774191 19.554536431 22.945173132 26.266814641 29.545659671 32.795800037 36.025615064 39.240447995 42.443887743 45.638444182 48.825930382 52.007691457 55.184747939 58.357889025 61.527735167 64.694781236 67.859426993 71.021999041 74.182766928 77.341955157
13.354300477 17.241220382 20.807047789 24.233885258 27.583748964 30.885378968 34.154377924 37.400099977 40.628553719 43.843801420 47.048700738 50.245326955 53.435227157 56.619580267 59.799301631 62.975113534 66.147594025 69.317211518 72.484349817 75.649326536 78.812406872
14.475500687 18.433463667 22.046985365 25.509450554 28.887375064 32.211856200 35.499909205 38.761807018 42.004190237 45.231574104 48.447151387 51.653251668 54.851619076 58.043587928 61.230197977 64.412272413 67.590472074 70.765333996 73.937299382 77.106734247
15.589847884 19.615966904 23.275853726 26.773322546 30.179061179 33.526364076 36.833571342 40.111823271 43.368360948 46.608132676 49.834653510 53.050498959 56.257604715 59.457456908 62.651217388 65.839808804 69.023973928 72.204317964 75.381339332 78.555452464
16.698249934 20.789906360 24.494885044 28.026709950 31.459960035 34.829986990 38.156377505 41.451092308 44.721943543 47.974293531 51.211967004 54.437776928 57.653844812 60.861804682 64.062937825 67.258264556 70.448608397 73.634641961 76.816920437 79.995906436
17.801435153 21.956244068 25.705103054 29.270630442 32.731053311 36.123657666 39.469206825 42.780439265 46.065710912 49.330780096 52.579769064 55.815719876 59.040934037 62.257189394 65.465883797 68.668133217 71.864840514 75.056744745 78.244457215
18.899997953 23.115778347 26.907368976 30.505950164 33.993184985 37.408185129 40.772827854 44.100590566 47.400347781 50.678236946 53.938666209 57.184898598 60.419409852 63.644117509 66.860533012 70.069865833 73.273096621 76.471029760 79.664331875
19.994430630 24.269180026 28.102415232 31.733413344 35.247086786 38.684276389 42.067916999 45.412189615 48.726464116 52.017241279 55.289204147 58.545828904 61.789759896 65.023050251 68.247321996 71.463875885 74.673768712 77.877868973
21.085146113 25.417019006 29.290870696 32.953664885 36.493397912 39.952553490 43.355073204 46.715809435 50.044606017 53.348312332 56.631875943 59.898978729 63.152428193 66.394409039 69.626650880 72.850543507 76.067218170 79.277606200
22.172494619 26.559784138 30.473279946 34.167267854 37.732680522 41.213567059 44.634829753 48.011962936 51.355264651 54.671919178 57.967128833 61.244774098 64.507820403 67.758580114 70.998887490 74.230219119 77.453778998
23.256776085 27.697898351 31.650118152 35.374717218 38.965432048 42.467807213 45.907663866 49.301111338 52.658883652 55.988487221 59.295369944 62.583604180 65.856308281 69.115918502 72.364370871 75.603226568 78.833760629
24.338249623 28.831730351 32.821802762 36.576450759 40.192095101 43.715712418 47.174004568 50.583671140 53.955865283 57.298403654 60.616971127 63.915825576 67.198233501 70.466751417 73.723414331 76.969865851 80.207450371
25.417140814 29.961603792 33.988702785 37.772857844 41.413065514 44.957676748 48.434239195 51.860019928 55.246575615 58.602022074 61.932273073 65.241765994 68.533910939 71.811381204 75.076308077 78.330415495
26.493647416 31.087804546 35.151146245 38.964286548 42.628698931 46.194055894 49.688718818 53.130501250 56.531348897 59.899666397 63.241588828 66.561727404 69.863631510 73.150087892 76.423321526 79.685134635
27.567943891 32.210586549 36.309426223 40.151049481 43.839316254 47.425172162 50.937762793 54.395428737 57.810491278 61.191634218 64.545206821 67.875988770 71.187664634 74.483131426 77.764705319
28.640185031 33.330176531 37.463805817 41.333428614 45.045208183 48.651318668 52.181662603 55.655089599 59.084283986 62.478199690 65.843393470 69.184808415 72.506260381 75.810753615 79.100693094
29.710508890 34.446777885 38.614522222 42.511679286 46.246639013 49.872762889 53.420685131 56.909747624 60.352986059 63.759616016 67.136395454 70.488426084 73.819651352 77.133179845
30.779039187 35.560573867 39.761790134 43.686033567 47.443849856 51.089749666 54.655075443 58.159645749 61.616836704 65.036117610 68.424441691 71.787064756 75.128054334 78.450620590
31.845887279 36.671730251 40.905804602 44.856703097 48.637061363 52.302503782 55.885059194 59.405008276 62.876057351 66.307921979 69.707745062 73.080932227 76.431671753 79.763272753
32.911153805 37.780397551 42.046743432 46.023881498 49.826476054 53.511232170 57.110844695 60.646042805 64.130853429 67.575231371 70.986503934 74.370222512 77.730692966
33.974930059 38.886712899 43.184769223 47.187746429 51.012280325 54.716125819 58.332624711 61.882941908 65.381415933 68.838234223 72.260903499 75.655117081 79.025295406
35.037299144 39.990801635 44.320031117 48.348461352 52.194646169 55.917361432 59.550578025 63.115884601 66.627922794 70.097106439 73.531116961 76.935785965 80.315645597
36.098336957 41.092778663 45.452666288 49.506177062 53.373732676 57.115102862 60.764870806 64.345037632 67.870540086 71.352012516 74.797306585 78.212388724
37.158113018 42.192749617 46.582801229 50.661032998 54.549687339 58.309502378 61.975657813 65.570556616 69.109423100 72.603106548 76.059624635 79.485075334
38.216691190 43.290811860 47.710552875 51.813158402 55.722647187 59.500701762 63.183083452 66.792587045 70.344717284 73.850533117 77.318214211
39.274130294 44.387055355 48.836029571 52.962673319 56.892739795 60.688833294 64.387282712 68.011265173 71.576559096 75.094428088 78.573209996
40.330484642 45.481563422 49.959331918 54.109689481 58.060084156 61.874020605 65.588381997 69.226718816 72.805076755 76.334919327 79.824738930
41.385804499 46.574413391 51.080553525 55.254311079 59.224791465 63.056379444 66.786499864 70.439068057 74.030390911 77.572127332
42.440136490 47.665677189 52.199781656 56.396635456 60.386965809 64.236018359 67.981747683 71.648425882 75.252615259 78.806165816
43.493523952 48.755421840 53.317097816 57.536753709 61.546704779 65.413039300 69.174230226 72.854898745 76.471857077 80.037142224
44.546007245 49.843709923 54.432578258 58.674751234 62.704100022 66.587538167 70.364046201 74.058587085 77.688217720
45.597624026 50.930599960 55.546294446 59.810708207 63.859237726 67.759605291 71.551288723 75.259585784 78.901793064
46.648409498 52.016146779 56.658313455 60.944700013 65.012199065 68.929325875 72.736045744 76.457984587 80.112673908
47.698396618 53.100401824 57.768698339 62.076797638 66.163060590 70.096780390 73.918400446 77.653868477
48.747616293 54.183413435 58.877508454 63.207068011 67.311894590 71.262044927 75.098431588 78.847318020
49.796097554 55.265227107 59.984799754 64.335574323 68.458769408 72.425191525 76.276213828 80.038409676
50.843867704 56.345885709 61.090625053 65.462376305 69.603749737 73.586288462 77.451818009
51.890952462 57.425429695 62.195034263 66.587530490 70.746896886 74.745400519 78.625311429
52.937376085 58.503897283 63.298074612 67.711090439 71.888269015 75.902589229 79.796758079
53.983161478 59.581324624 64.399790836 68.833106957 73.027921357 77.057913093
55.028330300 60.657745956 65.500225361 69.953628285 74.165906420 78.211427786
56.072903051 61.733193735 66.599418461 71.072700273 75.302274167 79.363186340
57.116899160 62.807698765 67.697408411 72.190366544 76.437072183 80.513239317
58.160337057 63.881290311 68.794231614 73.306668639 77.570345831
59.203234245 64.953996204 69.889922732 74.421646151 78.702138393
60.245607362 66.025842933 70.984514795 75.535336852 79.832491198
61.287472239 67.096855735 72.078039309 76.647776805 80.961443742
62.328843951 68.167058675 73.170526347 77.759000468
63.369736871 69.236474722 74.262004640 78.869040793
64.410164709 70.305125811 75.352501657 79.977929316
65.450140555 71.373032912 76.442043684 81.085696235
66.489676920 72.440216084 77.530655888
67.528785765 73.506694530 78.618362385
68.567478539 74.572486648 79.705186300
69.605766206 75.637610073 80.791149818
70.643659274 76.702081724 81.876274242
71.681167819 77.765917842
72.718301512 78.829134025
73.755069638 79.891745267
74.791481118 80.953765984
75.827544531 82.015210051
76.863268127 83.076090822
77.898659848
