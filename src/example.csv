lane,kind,date,place,age,spouse,birthplace,father,mother,trade,children,note,source
2,baptism,24 Jun 1798,Thurton,,,,William,Grace,,,son of William and Grace,Thurton baptisms page 16
1,baptism,3 Feb 1803,Ashby,,,,Thomas,Sarah,,,son of Thomas and Sarah,Ashby baptisms page 27
3,baptism,11 Mar 1821,Ashby,,,,James,Lydia,,,son of James and Lydia,Ashby baptisms page 62
2,marriage,2 May 1822,Ashby,,Elizabeth Rudd,,,,,,by licence,Ashby marriages page 65
2,child,13 Apr 1823,Ashby,,Elizabeth,,,,farmer,William,"William, father a farmer",Ashby baptisms page 66
4,baptism,9 Nov 1823,Ashby,,,,Samuel,Ruth,,,son of Samuel and Ruth,Ashby baptisms page 67
2,child,10 Jul 1825,Ashby,,Elizabeth,,,,farmer,Grace,"Grace, father a farmer",Ashby baptisms page 70
1,marriage,16 Oct 1826,Ashby,,Mary Cole,,,,,,bachelor,Ashby marriages page 73
1,child,12 Aug 1827,Ashby,,Mary,,,,weaver,Thomas,"Thomas, father a weaver",Ashby baptisms page 74
,child,2 Mar 1828,Ashby,,Elizabeth,,,,,Robert,Robert,Ashby baptisms page 77
1,child,6 Dec 1829,Ashby,,Mary,,,,weaver,Sarah,"Sarah, father a weaver",Ashby baptisms page 78
2,child,14 Nov 1830,Ashby,,Elizabeth,,,,farmer,Elizabeth,"Elizabeth, father a farmer",Ashby baptisms page 81
,child,18 Mar 1832,Ashby,,Mary,,,,,John,John,Ashby baptisms page 84
,burial,30 Apr 1832,Ashby,0,,,,,,,,Ashby burials page 85
1,child,7 Sep 1834,Ashby,,Mary,,,,weaver,Mary,"Mary, father a weaver",Ashby baptisms page 88
2,remarriage,8 Jan 1834,Ashby,,Ann Pratt,,,,,,widower,Ashby marriages page 89
2,child,22 Feb 1835,Ashby,,Ann,,,,farmer,George,"George, father a farmer",Ashby baptisms page 90
1,child,21 May 1837,Ashby,,Mary,,,,weaver,Edward,"Edward, father a weaver",Ashby baptisms page 95
2,child,3 Sep 1837,Ashby,,Ann,,,,farmer,Ann,"Ann, father a farmer",Ashby baptisms page 94
1,child,9 Feb 1840,Ashby,,Mary,,,,weaver,Hannah,"Hannah, father a weaver",Ashby baptisms page 101
2,child,19 Apr 1840,Ashby,,Ann,,,,farmer,Henry,"Henry, father a farmer",Ashby baptisms page 100
1,census,6 Jun 1841,Ashby,35-39,Mary,,,,weaver,,weaver,1841 census of Ashby folio 11
2,census,6 Jun 1841,Ashby,40-44,Ann,,,,farmer,,farmer,1841 census of Ashby folio 18
3,census,6 Jun 1841,Ashby,20-24,,,,,apprentice,,apprentice,1841 census of Ashby folio 2
4,census,6 Jun 1841,Ashby,15-19,,,,,farm servant,,farm servant,1841 census of Ashby folio 9
,child,1843,Ashby,,,,,,,Jane,"Jane, mother's name faded",Ashby baptisms page 107
3,marriage,25 Dec 1844,Ashby,full,Mary Webb,,,,blacksmith,,blacksmith,Ashby marriages page 108
3,child,2 Nov 1845,Ashby,,Mary,,,,smith,James,"James, father a smith",Ashby baptisms page 111
4,marriage,14 Jul 1847,Ashby,full,Susan Leech,,,,labourer,,labourer,Ashby marriages page 114
,child,16 Jan 1848,Ashby,,Mary,,,,,Lydia,Lydia,Ashby baptisms page 117
4,child,28 May 1848,Ashby,,Susan,,,,labourer,Samuel,"Samuel, father a labourer",Ashby baptisms page 116
3,child,5 May 1850,Ashby,,Mary,,,,smith,Alfred,"Alfred, father a smith",Ashby baptisms page 121
4,child,8 Sep 1850,Ashby,,Susan,,,,labourer,Ruth,"Ruth, father a labourer",Ashby baptisms page 120
1,census,30 Mar 1851,Ashby,48,Mary Hale,Ashby,,,weaver,,weaver,1851 census of Ashby folio 3
2,census,30 Mar 1851,Ashby,52,Ann,Thurton,,,farmer of 60 acres,,farmer of 60 acres,1851 census of Ashby folio 10
3,census,30 Mar 1851,Ashby,30,Mary,Ashby,,,blacksmith,,blacksmith,1851 census of Ashby folio 17
4,census,30 Mar 1851,Ashby,27,Susan,Ashby,,,labourer,,labourer,1851 census of Ashby folio 24
,census,30 Mar 1851,Ashby,34,Bridget,Cork,,,railway labourer,,"railway labourer, lodging",1851 census of Ashby folio 8
,child,20 Jul 1851,Ashby,,Bridget,,,,,Patrick,Patrick,Ashby baptisms page 122
3,child,10 Oct 1852,Ashby,,Mary,,,,smith,Emma,"Emma, father a smith",Ashby baptisms page 125
4,child,6 Feb 1853,Ashby,,Susan,,,,labourer,Charles,"Charles, father a labourer",Ashby baptisms page 126
3,child,1 Apr 1855,Ashby,,Mary,,,,smith,Walter,"Walter, father a smith",Ashby baptisms page 131
3,child,17 Jun 1855,Ashby,,Susan,,,,labourer,Susan,"Susan, father a labourer",Ashby baptisms page 130
3,child,13 Dec 1857,Ashby,,Mary,,,,smith,Alice,"Alice, father a smith",Ashby baptisms page 135
4,child,24 Jan 1858,Ashby,,Susan,,,,labourer,Arthur,"Arthur, father a labourer",Ashby baptisms page 136
4,child,15 Jul 1860,Ashby,,Susan,,,,labourer,Ellen,"Ellen, father a labourer",Ashby baptisms page 141
,census,7 Apr 1861,Ashby,56,Mary,Ashby,,,weaver,,weaver,1861 census of Ashby folio 2
2,census,7 Apr 1861,Ashby,63,Ann,Thurton,,,farmer,,farmer,1861 census of Ashby folio 9
3,census,7 Apr 1861,Ashby,39,Mary,Ashby,,,blacksmith,,blacksmith,1861 census of Ashby folio 16
4,census,7 Apr 1861,Ashby,38,Susan,Ashby,,,labourer,,labourer,1861 census of Ashby folio 23
1,burial,19 Nov 1868,Ashby,66,,,,,,,,Ashby burials page 156
,census,2 Apr 1871,Ashby,73,,Thurton,,,,,widower,1871 census of Ashby folio 14
,census,2 Apr 1871,Ashby,50,Mary,Ashby,,,blacksmith,,blacksmith,1871 census of Ashby folio 21
4,census,2 Apr 1871,Ashby,47,Susan,Ashby,,,shepherd,,shepherd,1871 census of Ashby folio 5
2,burial,4 Mar 1875,Ashby,77,,,,,,,,Ashby burials page 170
3,census,3 Apr 1881,Norwich,61,Mary,Ashby,,,farrier,,farrier,1881 census of Norwich folio 19
4,census,3 Apr 1881,Ashby,58,Susan,Ashby,,,shepherd,,shepherd,1881 census of Ashby folio 3
,burial,Feb 1886,Ashby,,,,,,,,age torn away,Ashby burials page 193
3,census,5 Apr 1891,Norwich,70,,Ashby,,,,,widower,1891 census of Norwich folio 17
,burial,27 Jan 1894,Ashby,72,,,,,,,,Ashby burials page 209
