# An excerpt of what Valgrind's Lackey wrote as Python started.
I  005a8e1c,7
 L 00a5b980,8
I  005a8e23,4
 L 00a84108,8
I  005a8e27,6
 L 00a6ab90,4
I  005a8e2d,3
I  005a8e30,2
I  005a8e32,3
I  005a8e35,6
 S 00a6ab90,4
I  005a8e3b,7
 L 00a6ab98,8
I  005a8e42,4
 S 04bc6c58,8
I  005a8e46,7
 S 00a6ab98,8
I  005a8e4d,1
 L 1ffeffed38,8
I  005a8ce3,3
I  005a8ce6,2
I  005a8cc8,5
 L 04be0bf0,8
I  005a8ccd,3
I  005a8cd0,2
I  005a8cd2,4
 M 04bc6c30,8
I  005a8cd6,2
I  005a8d10,4
I  005a8d14,3
I  005a8d17,2
I  005a8cc8,5
 L 04be0bf8,8
I  005a8ccd,3
I  005a8cd0,2
I  005a8cd2,4
 M 04bc6dd0,8
I  005a8cd6,2
I  005a8cd8,4
 L 04bc6dd8,8
I  005a8cdc,4
I  005a8ce0,3
 L 00950930,8
 S 1ffeffed38,8
I  005a8e10,4
 L 04bc6dd8,8
I  005a8e14,6
I  005a8e1a,2
I  005a8e1c,7
 L 00a5b980,8
I  005a8e23,4
 L 00a84108,8
I  005a8e27,6
 L 00a6ab90,4
I  005a8e2d,3
I  005a8e30,2
I  005a8e32,3
I  005a8e35,6
 S 00a6ab90,4
I  005a8e3b,7
 L 00a6ab98,8
I  005a8e42,4
 S 04bc6dd8,8
I  005a8e46,7
 S 00a6ab98,8
I  005a8e4d,1
 L 1ffeffed38,8
I  005a8ce3,3
I  005a8ce6,2
I  005a8cc8,5
 L 04be0c00,8
I  005a8ccd,3
I  005a8cd0,2
I  005a8cd2,4
 M 04c7ff30,8
I  005a8cd6,2
I  005a8cd8,4
 L 04c7ff38,8
I  005a8cdc,4
I  005a8ce0,3
 L 00958cf0,8
 S 1ffeffed38,8
I  0053f700,4
 L 04c7ff38,8
I  0053f704,7
 L 00958e00,8
I  0053f70b,6
I  0053f711,6
I  0053f717,7
 L 00959f60,8
I  0053f71e,7
 L 00959f40,8
I  0053f725,6
I  0053f72b,6
I  0053f731,3
I  0053f734,3
I  0053f737,1
 S 1ffeffed30,8
I  0053f738,4
I  0053f73c,6
I  0053f742,8
 L 00a84600,8
I  0053f74a,3
I  0053f74d,6
I  0053f753,3
I  0053f756,4
I  0053f75a,6
I  0053f760,4
 L 04caa010,8
I  0053f764,3
I  0053f767,6
I  0053f76d,3
I  0053f770,2
I  0053f772,4
I  0053f776,6
I  0053f77c,6
I  0053f782,4
 L 04ceb270,4
I  0053f786,4
 L 04ceb274,4
I  0053f78a,2
I  0053f79e,4
 L 04c7c008,8
I  0053f7a2,3
 S 04c7ff30,8
I  0053f7a5,2
 L 04c7c000,4
I  0053f7a7,4
 S 04c7c008,8
I  0053f7ab,3
I  0053f7ae,2
 S 04c7c000,4
I  0053f7b0,3
I  0053f7b3,2
I  0053f7b5,2
I  0053f7b7,2
I  0053f7b9,1
 L 1ffeffed30,8
I  0053f7ba,1
 L 1ffeffed38,8
I  005a8ce3,3
I  005a8ce6,2
I  005a8cc8,5
 L 04be0c08,8
I  005a8ccd,3
I  005a8cd0,2
I  005a8cd2,4
 M 04c7ff00,8
I  005a8cd6,2
I  005a8cd8,4
 L 04c7ff08,8
I  005a8cdc,4
I  005a8ce0,3
 L 00958cf0,8
 S 1ffeffed38,8
I  0053f700,4
 L 04c7ff08,8
I  0053f704,7
 L 00958e00,8
I  0053f70b,6
I  0053f711,6
I  0053f717,7
 L 00959f60,8
I  0053f71e,7
 L 00959f40,8
I  0053f725,6
I  0053f72b,6
I  0053f731,3
I  0053f734,3
I  0053f737,1
 S 1ffeffed30,8
I  0053f738,4
I  0053f73c,6
I  0053f742,8
 L 00a84600,8
I  0053f74a,3
I  0053f74d,6
I  0053f753,3
I  0053f756,4
I  0053f75a,6
I  0053f760,4
 L 04caa010,8
I  0053f764,3
I  0053f767,6
I  0053f76d,3
I  0053f770,2
I  0053f772,4
I  0053f776,6
I  0053f77c,6
I  0053f782,4
 L 04ceb270,4
I  0053f786,4
 L 04ceb274,4
I  0053f78a,2
I  0053f79e,4
 L 04c7c008,8
I  0053f7a2,3
 S 04c7ff00,8
I  0053f7a5,2
 L 04c7c000,4
I  0053f7a7,4
 S 04c7c008,8
I  0053f7ab,3
I  0053f7ae,2
 S 04c7c000,4
I  0053f7b0,3
I  0053f7b3,2
I  0053f7b5,2
I  0053f7b7,2
I  0053f7b9,1
 L 1ffeffed30,8
I  0053f7ba,1
 L 1ffeffed38,8
I  005a8ce3,3
I  005a8ce6,2
I  005a8cc8,5
 L 04be0c10,8
I  005a8ccd,3
I  005a8cd0,2
I  005a8cd2,4
 M 04c7fed0,8
I  005a8cd6,2
I  005a8cd8,4
 L 04c7fed8,8
I  005a8cdc,4
I  005a8ce0,3
 L 00958cf0,8
 S 1ffeffed38,8
I  0053f700,4
 L 04c7fed8,8
I  0053f704,7
 L 00958e00,8
I  0053f70b,6
I  0053f711,6
I  0053f717,7
 L 00959f60,8
I  0053f71e,7
 L 00959f40,8
I  0053f725,6
I  0053f72b,6
I  0053f731,3
I  0053f734,3
I  0053f737,1
 S 1ffeffed30,8
I  0053f738,4
I  0053f73c,6
I  0053f742,8
 L 00a84600,8
I  0053f74a,3
I  0053f74d,6
I  0053f753,3
I  0053f756,4
I  0053f75a,6
I  0053f760,4
 L 04caa010,8
I  0053f764,3
I  0053f767,6
I  0053f76d,3
I  0053f770,2
I  0053f772,4
I  0053f776,6
I  0053f77c,6
I  0053f782,4
 L 04ceb270,4
I  0053f786,4
 L 04ceb274,4
I  0053f78a,2
I  0053f79e,4
 L 04c7c008,8
I  0053f7a2,3
 S 04c7fed0,8
I  0053f7a5,2
 L 04c7c000,4
I  0053f7a7,4
 S 04c7c008,8
I  0053f7ab,3
I  0053f7ae,2
 S 04c7c000,4
I  0053f7b0,3
I  0053f7b3,2
I  0053f7b5,2
I  0053f7b7,2
I  0053f7b9,1
 L 1ffeffed30,8
I  0053f7ba,1
 L 1ffeffed38,8
I  005a8ce3,3
I  005a8ce6,2
I  005a8cc8,5
 L 04be0c18,8
I  005a8ccd,3
I  005a8cd0,2
I  005a8cd2,4
 M 04bc78b0,8
I  005a8cd6,2
I  005a8cd8,4
 L 04bc78b8,8
I  005a8cdc,4
I  005a8ce0,3
 L 00958cf0,8
 S 1ffeffed38,8
I  0053f700,4
 L 04bc78b8,8
I  0053f704,7
 L 00958e00,8
I  0053f70b,6
I  0053f711,6
I  0053f717,7
 L 00959f60,8
I  0053f71e,7
 L 00959f40,8
I  0053f725,6
I  0053f72b,6
I  0053f731,3
I  0053f734,3
I  0053f737,1
 S 1ffeffed30,8
I  0053f738,4
I  0053f73c,6
I  0053f742,8
 L 00a84600,8
I  0053f74a,3
I  0053f74d,6
I  0053f753,3
I  0053f756,4
I  0053f75a,6
I  0053f760,4
 L 04caa010,8
I  0053f764,3
I  0053f767,6
I  0053f76d,3
I  0053f770,2
I  0053f772,4
I  0053f776,6
I  0053f77c,6
I  0053f782,4
 L 04ceb268,4
I  0053f786,4
 L 04ceb26c,4
I  0053f78a,2
I  0053f78c,3
I  0053f78f,6
I  0053f795,3
I  0053f798,6
I  0053f79e,4
 L 04bc4008,8
I  0053f7a2,3
 S 04bc78b0,8
I  0053f7a5,2
 L 04bc4000,4
I  0053f7a7,4
 S 04bc4008,8
I  0053f7ab,3
I  0053f7ae,2
 S 04bc4000,4
I  0053f7b0,3
I  0053f7b3,2
I  0053f7b5,2
I  0053f7b7,2
I  0053f7b9,1
 L 1ffeffed30,8
I  0053f7ba,1
 L 1ffeffed38,8
I  005a8ce3,3
I  005a8ce6,2
I  005a8cc8,5
 L 04be0c20,8
I  005a8ccd,3
I  005a8cd0,2
I  005a8cd2,4
 M 00a5bb88,8
I  005a8cd6,2
I  005a8d10,4
I  005a8d14,3
I  005a8d17,2
I  005a8cc8,5
 L 04be0c28,8
I  005a8ccd,3
I  005a8cd0,2
I  005a8cd2,4
 M 00a5ba88,8
I  005a8cd6,2
I  005a8d10,4
I  005a8d14,3
I  005a8d17,2
I  005a8d19,2
I  005a8ce8,3
I  005a8ceb,5
 S 1ffeffed38,8
I  0050a210,4
 L 04be0b88,8
I  0050a214,7
 L 04062068,8
I  0050a21b,3
I  0050a21e,4
I  0050a222,4
I  0050a226,3
I  0050a229,3
I  0050a22c,3
I  0050a22f,4
 L 04be0b70,8
I  0050a233,4
I  0050a237,3
I  0050a23a,6
I  0050a240,7
 L 00a5b980,8
I  0050a247,4
 L 00a84108,8
I  0050a24b,6
 L 00a6a02c,4
I  0050a251,2
I  0050a253,2
I  0050a255,3
I  0050a258,6
 S 00a6a02c,4
I  0050a25e,3
I  0050a261,7
 L 00959f60,8
I  0050a268,7
 L 00959f40,8
I  0050a26f,6
I  0050a275,6
I  0050a27b,3
I  0050a27e,3
I  0050a281,1
 S 1ffeffed30,8
I  0050a282,4
I  0050a286,7
I  0050a28d,8
 L 00a84600,8
I  0050a295,3
I  0050a298,6
I  0050a29e,3
I  0050a2a1,4
I  0050a2a5,5
I  0050a2aa,4
 L 04caa010,8
I  0050a2ae,3
I  0050a2b1,6
I  0050a2b7,3
I  0050a2ba,2
I  0050a2bc,4
I  0050a2c0,6
I  0050a2c6,5
I  0050a2cb,4
 L 04ceb268,4
I  0050a2cf,4
 L 04ceb26c,4
I  0050a2d3,2
I  0050a2d5,3
I  0050a2d8,6
I  0050a2de,3
I  0050a2e1,6
I  0050a2e7,4
 L 04be0008,8
I  0050a2eb,3
 S 04be0b70,8
I  0050a2ee,2
 L 04be0000,4
I  0050a2f0,4
 S 04be0008,8
I  0050a2f4,3
I  0050a2f7,2
 S 04be0000,4
I  0050a2f9,3
I  0050a2fc,2
I  0050a2fe,2
I  0050a300,2
I  0050a302,1
 L 1ffeffed30,8
I  0050a303,1
 L 1ffeffed38,8
I  005a8cf0,8
 L 04062069,1
I  005a8cf8,2
I  005a8cfa,5
 M 04061fc0,8
I  005a8cff,6
I  005a8d05,4
I  005a8d09,1
 L 1ffeffed58,8
I  005a8d0a,1
 L 1ffeffed60,8
I  005a8d0b,2
 L 1ffeffed68,8
I  005a8d0d,2
 L 1ffeffed70,8
I  005a8d0f,1
 L 1ffeffed78,8
I  005353d4,5
 L 1ffeffeda8,8
I  005353d9,7
 L 00a8426c,2
I  005353e0,4
 S 04d0cab8,8
I  005353e4,3
I  005353e7,5
 L 00a262ac,2
I  005353ec,4
I  005353f0,3
I  005353f3,5
I  005353f8,3
I  005353fb,3
I  005353fe,8
 L 1ffeffee30,1
I  00535406,4
I  0053540a,2
I  0053540c,4
I  00535410,8
 L 0073b2e8,8
I  00535418,2
I  0052b49a,3
I  0052b49d,4
 L 04d0cab8,8
I  0052b4a1,4
 S 04d0ca38,8
I  0052b4a5,4
I  0052b4a9,4
I  0052b4ad,4
I  0052b4b1,5
 L 04d0ca70,8
I  0052b4b6,5
 S 04d0ca70,8
I  0052b4bb,3
I  0052b4be,2
I  0052b4ca,4
 L 00a262ae,2
I  0052b4ce,7
 L 00a8426c,2
I  0052b4d5,3
I  0052b4d8,2
I  0052b4da,4
I  0052b4de,3
I  0052b4e1,3
I  0052b4e4,8
 L 1ffeffee30,1
I  0052b4ec,4
I  0052b4f0,3
I  0052b4f3,2
I  0052b4f5,4
I  0052b4f9,8
 L 0073b270,8
I  0052b501,2
I  0052c3c2,3
I  0052c3c5,4
 S 04d0ca38,8
I  0052c3c9,7
 L 00a8426c,2
I  0052c3d0,3
I  0052c3d3,5
I  0052c3d8,4
 L 00a262d4,2
I  0052c3dc,3
I  0052c3df,5
I  0052c3e4,3
I  0052c3e7,3
I  0052c3ea,8
 L 1ffeffee30,1
I  0052c3f2,4
I  0052c3f6,2
I  0052c3f8,4
I  0052c3fc,8
 L 0073b070,8
I  0052c404,2
I  0052b2f4,3
I  0052b2f7,4
 S 04d0ca38,8
I  0052b2fb,4
I  0052b2ff,5
 L 04d0ca70,8
I  0052b304,3
I  0052b307,6
I  0052b30d,5
 L 00a262d7,1
I  0052b312,4
 M 04bc6c30,8
I  0052b316,4
I  0052b31a,4
I  0052b31e,4
 S 04d0cab8,8
I  0052b322,5
 L 04d0ca48,8
I  0052b327,3
I  0052b32a,6
I  0052b330,4
 M 04c77350,8
I  0052b334,7
 L 00a8426c,2
I  0052b33b,4
 S 04d0cac0,8
I  0052b33f,5
 L 00a262d8,2
I  0052b344,3
I  0052b347,2
I  0052b349,4
I  0052b34d,3
I  0052b350,3
I  0052b353,8
 L 1ffeffee30,1
I  0052b35b,4
I  0052b35f,4
I  0052b363,2
I  0052b365,3
I  0052b368,4
I  0052b36c,8
 L 0073b040,8
I  0052b374,2
I  0052b723,4
 L 04d0cac0,8
I  0052b727,4
 L 00a262dc,4
I  0052b72b,4
 S 04d0ca38,8
I  0052b72f,4
I  0052b733,4
 L 04c77358,8
I  0052b737,6
 L 04068d00,4
I  0052b73d,6
I  0052b743,4
 L 04c77330,8
I  0052b747,3
I  0052b74a,6
I  0052b750,5
 L 00a262e0,2
I  0052b755,4
 L 04c1c4a0,8
I  0052b759,3
I  0052b75c,6
I  0052b762,4
 M 04bc6bf0,8
I  0052b766,4
 S 04d0cac0,8
I  0052b76a,4
 M 04c77350,8
I  0052b76e,6
I  0052b774,5
 L 00a262e2,2
I  0052b779,7
 L 00a8426c,2
I  0052b780,2
I  0052b782,4
I  0052b786,3
I  0052b789,3
I  0052b78c,8
 L 1ffeffee30,1
I  0052b794,4
I  0052b798,4
I  0052b79c,2
I  0052b79e,3
I  0052b7a1,4
I  0052b7a5,8
 L 0073afd8,8
I  0052b7ad,2
I  0052e3f4,4
 L 04d0cab8,8
I  0052e3f8,4
 L 04d0cac0,8
I  0052e3fc,4
 S 04d0ca38,8
I  0052e400,4
I  0052e404,5
 L 00a262e6,2
I  0052e409,4
 S 1ffeffeda8,4
I  0052e40d,8
 L 04bc6c38,8
I  0052e415,6
I  0052e41b,8
 L 04bc6bf8,8
I  0052e423,6
I  0052e429,5
 L 04bc6c40,8
I  0052e42e,5
 L 04bc6c00,8
I  0052e433,3
I  0052e436,4
I  0052e43a,4
I  0052e43e,2
I  0052e440,4
I  0052e444,3
I  0052e447,3
I  0052e44a,4
I  0052e44e,4
 S 1ffeffedd0,4
I  0052e452,6
I  0052e458,5
 L 00a262e8,2
I  0052e45d,4
I  0052e461,4
 M 04bc6c30,8
I  0052e465,4
I  0052e469,5
 S 1ffeffedb0,2
I  0052e46e,6
I  0052e474,4
 M 04bc6bf0,8
I  0052e478,6
I  0052e47e,4
 L 1ffeffedd0,4
I  0052e482,5
I  0052e487,3
I  0052e48a,2
I  0052e48c,4
 L 1ffeffeda8,4
I  0052e490,2
I  0052e492,6
I  0052e498,5
 L 1ffeffedb0,2
I  0052e49d,4
I  0052e4a1,3
I  0052e4a4,3
I  0052e4a7,6
I  0052e4ad,3
I  0052e4b0,7
 L 00a8426c,2
I  0052e4b7,2
I  0052e4b9,5
I  0052e4be,3
I  0052e4c1,4
 L 00a26320,2
I  0052e4c5,3
I  0052e4c8,5
I  0052e4cd,3
I  0052e4d0,3
I  0052e4d3,8
 L 1ffeffee30,1
I  0052e4db,4
I  0052e4df,2
I  0052e4e1,4
I  0052e4e5,8
 L 0073b0b8,8
I  0052e4ed,2
I  0052b503,4
 L 04d0ca08,8
I  0052b507,4
 S 04d0ca38,8
I  0052b50b,4
I  0052b50f,8
 L 04c49ec8,8
I  0052b517,6
I  0052b51d,4
 L 04c49ee0,8
I  0052b521,4
 L 00a26326,4
I  0052b525,3
 L 040643cc,4
I  0052b528,6
I  0052b52e,4
 L 040643c9,1
I  0052b532,5
I  0052b537,3
I  0052b53a,5
 L 00a26324,2
I  0052b53f,4
I  0052b543,3
I  0052b546,5
 L 040645d8,8
I  0052b54b,3
I  0052b54e,2
I  0052b550,3
I  0052b553,8
 S 04d0cab8,8
I  0052b55b,7
 L 00a8426c,2
I  0052b562,3
I  0052b565,4
 M 04c44360,8
I  0052b569,5
I  0052b56e,4
 S 04d0cac0,8
I  0052b572,5
 L 00a2632c,2
I  0052b577,2
I  0052b579,4
I  0052b57d,3
I  0052b580,3
I  0052b583,8
 L 1ffeffee30,1
I  0052b58b,4
I  0052b58f,4
I  0052b593,2
I  0052b595,3
I  0052b598,4
I  0052b59c,8
 L 0073b378,8
I  0052b5a4,2
I  0052b8d0,5
I  0052b8d5,4
 S 04d0ca38,8
I  0052b8d9,4
I  0052b8dd,3
I  0052b8e0,2
I  0052b8e2,6
 L 04d0cab8,8
I  0052b8e8,3
I  0052b8eb,3
I  0052b8ee,2
I  0052b8f0,2
I  0052b8f2,5
 L 04d0cac0,8
I  0052b8f7,8
 L 04c44368,8
I  0052b8ff,6
I  0052b905,5
 L 00a26330,2
I  0052b90a,7
 L 00a8426c,2
I  0052b911,2
I  0052b913,4
I  0052b917,3
I  0052b91a,3
I  0052b91d,8
 L 1ffeffee30,1
I  0052b925,4
I  0052b929,4
I  0052b92d,2
I  0052b92f,3
I  0052b932,4
I  0052b936,8
 L 0073afb8,8
I  0052b93e,2
I  0052bb9f,5
 L 00a84108,8
I  0052bba4,4
 S 04d0ca38,8
I  0052bba8,4
I  0052bbac,8
 L 00a6a308,8
I  0052bbb4,6
I  0052bbba,5
I  0052bbbf,3
I  0052bbc2,3
I  0052bbc5,2
I  0052bbc7,6
 L 04d0cab8,8
I  0052bbcd,4
I  0052bbd1,4
I  0052bbd5,2
I  0052bbd7,2
I  0052bbd9,2
I  0052bbdb,5
 L 04d0cac0,8
I  0052bbe0,8
 L 04c44368,8
I  0052bbe8,6
I  0052bbee,4
 L 00a26334,4
I  0052bbf2,6
 L 04c443e0,4
I  0052bbf8,6
I  0052bbfe,4
 L 04c44390,8
I  0052bc02,4
 S 1ffeffedb0,4
I  0052bc06,4
 L 00a30758,4
I  0052bc0a,5
 S 1ffeffedd0,8
I  0052bc0f,6
I  0052bc15,3
I  0052bc18,3
I  0052bc1b,5
 S 1ffeffeda8,8
I  0052bc20,4
I  0052bc24,5
 S 1ffeffed78,8
I  0059de60,1
 S 1ffeffed70,8
I  0059de61,3
I  0059de64,1
 S 1ffeffed68,8
I  0059de65,4
I  0059de69,4
 L 04c44390,8
I  0059de6d,7
 L 00a84228,8
I  0059de74,3
 L 00a3076c,4
I  0059de77,3
 L 00a30764,4
I  0059de7a,2
I  0059de7c,3
I  0059de7f,4
I  0059de83,3
I  0059de86,2
I  0059de88,7
 L 00a84230,8
I  0059de8f,3
I  0059de92,4
I  0059de96,3
I  0059de99,2
I  0059de9b,4
I  0059de9f,3
I  0059dea2,7
 S 00a84228,8
I  0059dea9,4
 L 04c44378,8
I  0059dead,3
 S 04d0caf8,8
I  0059deb0,4
 M 00a30720,8
I  0059deb4,4
 S 04d0cb08,8
I  0059deb8,4
 L 04c44370,8
I  0059debc,4
 S 04d0cb18,8
I  0059dec0,7
I  0059dec7,4
 S 04d0cb00,8
I  0059decb,8
 S 04d0cb10,8
I  0059ded3,3
 S 04d0cb38,4
I  0059ded6,8
 S 04d0cb20,8
I  0059dede,4
 S 04d0cb30,8
I  0059dee2,5
 S 04d0cb3c,2
I  0059dee7,4
I  0059deeb,1
 L 1ffeffed68,8
I  0059deec,1
 L 1ffeffed70,8
I  0059deed,1
 L 1ffeffed78,8
I  0052bc29,5
 L 1ffeffeda8,8
I  0052bc2e,3
I  0052bc31,3
I  0052bc34,3
I  0052bc37,6
I  0052bc3d,5
 L 1ffeffedb0,4
I  0052bc42,5
 L 1ffeffedd0,8
I  0052bc47,2
I  0052bc49,2
I  0052bc4b,2
I  0052bc4d,4
I  0052bc51,2
I  0052bc53,5
I  0052bc58,6
I  005329e0,4
 L 00a3076c,4
I  005329e4,2
I  005329e6,6
I  005329ec,5
I  0052bcf6,4
I  0052bcfa,2
I  0052bcfc,4
I  0052bd00,4
I  0052bd04,4
 S 04d0ca38,8
I  0052bd08,3
I  0052bd0b,4
I  0052bd0f,3
 S 04d0ca40,4
I  0052bd12,5
 L 00a84118,4
I  0052bd17,4
 S 04d0cb28,8
I  0052bd1b,3
I  0052bd1e,3
I  0052bd21,8
 S 1ffeffee38,8
I  0052bd29,5
 S 00a84118,4
I  0052bd2e,2
I  0052bd30,6
I  0052b177,3
 L 04d0cb38,4
I  0052b17a,4
 L 04d0cb18,8
I  0052b17e,2
I  0052b180,5
I  0052b185,4
 L 00a30740,8
I  0052b189,5
 S 1ffeffed98,8
I  0052b18e,4
 L 00a30738,8
I  0052b192,7
 S 04d0cb38,4
I  0052b199,4
 S 1ffeffed80,8
I  0052b19d,7
I  0052b1a4,4
 L 04d0cb30,8
I  0052b1a8,5
 S 1ffeffeda0,8
I  0052b1ad,7
 L 00a8426c,2
I  0052b1b4,4
 L 00a307d8,2
I  0052b1b8,4
I  0052b1bc,2
I  0052b1be,4
I  0052b1c2,3
I  0052b1c5,3
I  0052b1c8,8
 L 1ffeffee30,1
I  0052b1d0,4
I  0052b1d4,3
I  0052b1d7,2
I  0052b1d9,4
I  0052b1dd,8
 L 0073b3b8,8
I  0052b1e5,2
I  0052f5d1,4
 L 04d0cb18,8
I  0052f5d5,4
 S 04d0cb30,8
I  0052f5d9,4
I  0052f5dd,4
 L 00a30754,2
I  0052f5e1,3
I  0052f5e4,2
I  0052f5e6,3
I  0052f5e9,4
 S 00a30754,2
I  0052f5ed,3
I  0052f5f0,6
I  0052f5f6,5
 L 1ffeffed88,8
I  0052f5fb,3
 L 00a69ddc,4
I  0052f5fe,2
I  0052f600,6
I  0052f606,4
I  0052f60a,6
I  0052b2bb,4
 L 00a307da,2
I  0052b2bf,7
 L 00a8426c,2
I  0052b2c6,3
I  0052b2c9,2
I  0052b2cb,4
I  0052b2cf,3
I  0052b2d2,3
I  0052b2d5,8
 L 1ffeffee30,1
I  0052b2dd,4
I  0052b2e1,3
I  0052b2e4,2
I  0052b2e6,4
I  0052b2ea,8
 L 0073b220,8
I  0052b2f2,2
I  0052b246,4
 L 1ffeffed80,8
I  0052b24a,3
I  0052b24d,4
 S 04d0cb30,8
I  0052b251,7
 L 00a8426c,2
I  0052b258,5
 L 009dca30,8
I  0052b25d,4
 M 009479e0,8
I  0052b261,4
 S 04d0cb40,8
I  0052b265,5
 L 00a307dc,2
I  0052b26a,2
I  0052b26c,4
I  0052b270,3
I  0052b273,3
I  0052b276,4
I  0052b27a,4
I  0052b27e,4
I  0052b282,8
 L 1ffeffee30,1
I  0052b28a,3
I  0052b28d,2
I  0052b28f,4
I  0052b293,8
 L 0073b198,8
I  0052b29b,2
I  0052b376,4
 L 04d0cb40,8
I  0052b37a,3
I  0052b37d,4
 S 04d0cb30,8
I  0052b381,4
I  0052b385,4
I  0052b389,8
 L 1ffeffee30,1
I  0052b391,3
 S 04d0cb38,4
I  0052b394,6
I  0052b39a,8
 L 00a84262,2
I  0052b3a2,6
I  0052b3a8,5
 L 00a84118,4
I  0052b3ad,4
 L 04d0cb3c,1
I  0052b3b1,3
I  0052b3b4,5
 S 00a84118,4
I  0052b3b9,6
I  0052b3bf,4
 L 04d0cb28,8
I  0052b3c3,5
 S 00a84118,4
I  0052b3c8,3
I  0052b3cb,8
 S 1ffeffee38,8
I  0052b3d3,5
 S 1ffeffed78,8
I  0053fb50,1
 S 1ffeffed70,8
I  0053fb51,3
I  0053fb54,1
 S 1ffeffed68,8
I  0053fb55,4
I  0053fb59,4
 L 04d0cb20,8
I  0053fb5d,3
I  0053fb60,6
I  0053fb66,3
 L 04d0cb38,4
I  0053fb69,2
I  0053fb6b,2
I  0053fb98,4
 L 04d0cb10,8
I  0053fb9c,3
I  0053fb9f,6
I  0053fba5,4
 L 04d0caf8,8
I  0053fba9,4
 M 04c44360,8
I  0053fbad,2
I  0053fbaf,4
 L 04d0cb18,8
I  0053fbb3,4
 M 00a30720,8
I  0053fbb7,6
I  0053fbbd,4
I  0053fbc1,1
 L 1ffeffed68,8
I  0053fbc2,1
 L 1ffeffed70,8
I  0053fbc3,1
 L 1ffeffed78,8
I  0052b3d8,8
 L 00a84220,8
I  0052b3e0,6
 M 00a84118,4
I  0052b3e6,4
I  0052b3ea,3
I  0052b3ed,6
I  0052b3f3,4
 L 04d0ca40,4
I  0052b3f7,8
 S 00a84228,8
I  0052b3ff,3
I  0052b402,3
I  0052b405,5
 S 04d0cab8,8
I  0052b40a,3
I  0052b40d,3
 S 04d0ca40,4
I  0052b410,5
I  0052b17a,4
 L 04d0ca20,8
I  0052b17e,2
I  0052b180,5
I  0052b185,4
 L 00a26180,8
I  0052b189,5
 S 1ffeffed98,8
I  0052b18e,4
 L 00a26178,8
I  0052b192,7
 S 04d0ca40,4
I  0052b199,4
 S 1ffeffed80,8
I  0052b19d,7
I  0052b1a4,4
 L 04d0ca38,8
I  0052b1a8,5
 S 1ffeffeda0,8
I  0052b1ad,7
 L 00a8426c,2
I  0052b1b4,4
 L 00a2633a,2
I  0052b1b8,4
I  0052b1bc,2
I  0052b1be,4
I  0052b1c2,3
I  0052b1c5,3
I  0052b1c8,8
 L 1ffeffee30,1
I  0052b1d0,4
I  0052b1d4,3
I  0052b1d7,2
I  0052b1d9,4
I  0052b1dd,8
 L 0073b290,8
I  0052b1e5,2
I  0052b6b2,4
 L 04d0cab8,8
I  0052b6b6,4
I  0052b6ba,4
 S 04d0ca38,8
I  0052b6be,4
I  0052b6c2,7
I  0052b6c9,6
I  0052b6cf,7
I  0052b6d6,6
I  0052b6dc,3
I  0052b6df,7
 L 00a8426c,2
I  0052b6e6,8
 M 009479e0,8
I  0052b6ee,3
I  0052b6f1,4
I  0052b6f5,4
 L 00a26374,2
I  0052b6f9,3
I  0052b6fc,5
I  0052b701,3
I  0052b704,3
I  0052b707,8
 L 1ffeffee30,1
I  0052b70f,4
I  0052b713,2
I  0052b715,4
I  0052b719,8
 L 0073b2e0,8
I  0052b721,2
I  0052b1e7,3
I  0052b1ea,4
 S 04d0ca38,8
I  0052b1ee,4
I  0052b1f2,5
 L 04d0ca48,8
I  0052b1f7,3
I  0052b1fa,6
I  0052b200,4
 M 04c77350,8
I  0052b204,7
 L 00a8426c,2
I  0052b20b,4
 S 04d0cab8,8
I  0052b20f,5
 L 00a26376,2
I  0052b214,3
I  0052b217,2
I  0052b219,4
I  0052b21d,3
I  0052b220,3
I  0052b223,8
 L 1ffeffee30,1
I  0052b22b,4
I  0052b22f,4
I  0052b233,2
I  0052b235,3
I  0052b238,4
I  0052b23c,8
 L 0073b040,8
I  0052b244,2
I  0052b723,4
 L 04d0cab8,8
I  0052b727,4
 L 00a2637a,4
I  0052b72b,4
 S 04d0ca38,8
I  0052b72f,4
I  0052b733,4
 L 04c77358,8
I  0052b737,6
 L 04068d00,4
I  0052b73d,6
I  0052b743,4
 L 04c77330,8
I  0052b747,3
I  0052b74a,6
I  0052b750,5
 L 00a2637e,2
I  0052b755,4
 L 04c1c4a8,8
I  0052b759,3
I  0052b75c,6
I  0052b762,4
 M 04bc0ba0,8
I  0052b766,4
 S 04d0cab8,8
I  0052b76a,4
 M 04c77350,8
I  0052b76e,6
I  0052b774,5
 L 00a26380,2
I  0052b779,7
 L 00a8426c,2
I  0052b780,2
I  0052b782,4
I  0052b786,3
I  0052b789,3
I  0052b78c,8
 L 1ffeffee30,1
I  0052b794,4
I  0052b798,4
I  0052b79c,2
I  0052b79e,3
I  0052b7a1,4
I  0052b7a5,8
 L 0073b408,8
I  0052b7ad,2
I  0052b415,3
I  0052b418,4
 L 04d0cab8,8
I  0052b41c,4
 S 04d0ca38,8
I  0052b420,4
I  0052b424,4
I  0052b428,5
 L 04d0ca78,8
I  0052b42d,5
 S 04d0ca78,8
I  0052b432,3
I  0052b435,2
I  0052b441,5
 L 00a26383,1
I  0052b446,4
I  0052b44a,5
 L 04d0ca68,8
I  0052b44f,3
I  0052b452,6
I  0052b458,4
 M 04d24670,8
I  0052b45c,7
 L 00a8426c,2
I  0052b463,4
 S 04d0cab8,8
I  0052b467,5
 L 00a26384,2
I  0052b46c,3
I  0052b46f,2
I  0052b471,4
I  0052b475,3
I  0052b478,3
I  0052b47b,8
 L 1ffeffee30,1
I  0052b483,4
I  0052b487,3
I  0052b48a,2
I  0052b48c,4
I  0052b490,8
 L 0073b408,8
I  0052b498,2
I  0052b415,3
I  0052b418,4
 L 04d0cab8,8
I  0052b41c,4
 S 04d0ca38,8
I  0052b420,4
I  0052b424,4
I  0052b428,5
 L 04d0ca80,8
I  0052b42d,5
 S 04d0ca80,8
I  0052b432,3
I  0052b435,2
I  0052b441,5
 L 00a26387,1
I  0052b446,4
I  0052b44a,5
 L 04d0ca80,8
I  0052b44f,3
I  0052b452,6
I  0052b458,4
 M 04d24670,8
I  0052b45c,7
 L 00a8426c,2
I  0052b463,4
 S 04d0cab8,8
I  0052b467,5
 L 00a26388,2
I  0052b46c,3
I  0052b46f,2
I  0052b471,4
I  0052b475,3
I  0052b478,3
I  0052b47b,8
 L 1ffeffee30,1
I  0052b483,4
I  0052b487,3
I  0052b48a,2
I  0052b48c,4
I  0052b490,8
 L 0073b2e0,8
I  0052b498,2
I  0052b1e7,3
I  0052b1ea,4
 S 04d0ca38,8
I  0052b1ee,4
I  0052b1f2,5
 L 04d0ca78,8
I  0052b1f7,3
I  0052b1fa,6
I  0052b200,4
 M 04bc0ba0,8
I  0052b204,7
 L 00a8426c,2
I  0052b20b,4
 S 04d0cac0,8
I  0052b20f,5
 L 00a2638a,2
I  0052b214,3
I  0052b217,2
I  0052b219,4
I  0052b21d,3
I  0052b220,3
I  0052b223,8
 L 1ffeffee30,1
I  0052b22b,4
I  0052b22f,4
I  0052b233,2
I  0052b235,3
I  0052b238,4
I  0052b23c,8
 L 0073b2b0,8
I  0052b244,2
I  0052cd03,4
 L 04d0cac0,8
I  0052cd07,4
 S 04d0ca38,8
I  0052cd0b,4
I  0052cd0f,4
I  0052cd13,4
I  0052cd17,4
 L 04d0cab8,8
I  0052cd1b,4
 L 04bc0ba8,8
I  0052cd1f,4
 L 0094a448,8
I  0052cd23,3
I  0052cd26,6
I  0052cd2c,4
 L 0094a298,8
I  0052cd30,3
I  0052cd33,6
I  0052cd39,5
 S 1ffeffedd0,8
I  0052cd3e,3
I  0052cd41,3
I  0052cd44,5
 S 1ffeffeda8,4
I  0052cd49,2
 S 1ffeffed78,8
I  005a9420,2
 S 1ffeffed70,8
I  005a9422,2
 S 1ffeffed68,8
I  005a9424,2
 S 1ffeffed60,8
I  005a9426,3
I  005a9429,2
 S 1ffeffed58,8
I  005a942b,3
I  005a942e,1
 S 1ffeffed50,8
I  005a942f,1
 S 1ffeffed48,8
I  005a9430,4
I  005a9434,8
 L 04d24678,8
I  005a943c,6
I  005a9442,4
 L 04d24688,8
I  005a9446,4
I  005a944a,6
I  005a9450,4
 L 04bc0bc0,8
I  005a9454,3
I  005a9457,3
I  005a945a,3
I  005a945d,3
I  005a9460,4
I  005a9464,4
I  005a9468,4
 L 04bc0bc8,8
I  005a946c,3
I  005a946f,4
I  005a9473,7
I  005a947a,4
I  005a947e,4
 L 0404f638,8
I  005a9482,3
I  005a9485,2
I  005a94a8,3
I  005a94ab,2
I  005a94ad,4
I  005a94b1,3
I  005a94b4,2
I  005a947e,4
 L 0404f648,8
I  005a9482,3
I  005a9485,2
I  005a94a8,3
I  005a94ab,2
I  005a94ad,4
I  005a94b1,3
I  005a94b4,2
I  005a947e,4
 L 0404f658,8
I  005a9482,3
I  005a9485,2
I  005a94a8,3
I  005a94ab,2
I  005a94ad,4
I  005a94b1,3
I  005a94b4,2
I  005a947e,4
 L 0404f668,8
I  005a9482,3
I  005a9485,2
I  005a94a8,3
I  005a94ab,2
I  005a94ad,4
I  005a94b1,3
I  005a94b4,2
I  005a947e,4
 L 0404f678,8
I  005a9482,3
I  005a9485,2
I  005a94a8,3
I  005a94ab,2
I  005a94ad,4
I  005a94b1,3
I  005a94b4,2
I  005a947e,4
 L 0404f688,8
I  005a9482,3
I  005a9485,2
I  005a94a8,3
I  005a94ab,2
I  005a94ad,4
I  005a94b1,3
I  005a94b4,2
I  005a947e,4
 L 0404f698,8
I  005a9482,3
I  005a9485,2
I  005a94a8,3
I  005a94ab,2
I  005a94ad,4
I  005a94b1,3
I  005a94b4,2
I  005a947e,4
 L 0404f6a8,8
I  005a9482,3
I  005a9485,2
I  005a94a8,3
I  005a94ab,2
I  005a94ad,4
I  005a94b1,3
I  005a94b4,2
I  005a947e,4
 L 0404f6b8,8
I  005a9482,3
I  005a9485,2
I  005a94a8,3
I  005a94ab,2
I  005a94ad,4
I  005a94b1,3
I  005a94b4,2
I  005a947e,4
 L 0404f6c8,8
I  005a9482,3
I  005a9485,2
I  005a94a8,3
I  005a94ab,2
I  005a94ad,4
I  005a94b1,3
I  005a94b4,2
I  005a94b6,4
I  005a94ba,4
I  005a94be,5
I  005a94c3,3
I  005a94c6,2
I  005a945d,3
I  005a9460,4
I  005a9464,4
I  005a9468,4
 L 04bc0bc8,8
I  005a946c,3
I  005a946f,4
I  005a9473,7
I  005a947a,4
I  005a947e,4
 L 0404e168,8
I  005a9482,3
I  005a9485,2
I  005a94a8,3
I  005a94ab,2
I  005a94ad,4
I  005a94b1,3
I  005a94b4,2
I  005a947e,4
 L 0404e178,8
I  005a9482,3
I  005a9485,2
I  005a9487,4
 L 0404e170,8
I  005a948b,2
I  005a948d,2
I  005a948f,4
 L 0404e170,8
I  005a9493,3
I  005a9496,4
I  005a949a,1
 L 1ffeffed48,8
I  005a949b,1
 L 1ffeffed50,8
I  005a949c,2
 L 1ffeffed58,8
I  005a949e,2
 L 1ffeffed60,8
I  005a94a0,2
 L 1ffeffed68,8
I  005a94a2,2
 L 1ffeffed70,8
I  005a94a4,1
 L 1ffeffed78,8
I  0052cd4b,5
 M 04d24670,8
I  0052cd50,5
 L 1ffeffeda8,4
I  0052cd55,5
 L 1ffeffedd0,8
I  0052cd5a,6
I  0052cd60,5
 M 04bc0ba0,8
I  0052cd65,6
I  0052cd6b,2
I  0052cd6d,6
I  0052cd73,3
I  0052cd76,5
I  0052cd7b,5
I  0052cd80,3
I  0052cd83,4
I  0052cd87,7
 L 00a8426c,2
I  0052cd8e,3
I  0052cd91,4
 M 009479e0,8
I  0052cd95,4
 S 04d0cab8,8
I  0052cd99,4
 L 00a2638c,2
I  0052cd9d,3
I  0052cda0,3
I  0052cda3,5
I  0052cda8,3
I  0052cdab,3
I  0052cdae,8
 L 1ffeffee30,1
I  0052cdb6,4
I  0052cdba,2
I  0052cdbc,4
I  0052cdc0,8
 L 0073b290,8
I  0052cdc8,2
I  0052b6b2,4
 L 04d0cab8,8
I  0052b6b6,4
I  0052b6ba,4
 S 04d0ca38,8
I  0052b6be,4
I  0052b6c2,7
I  0052b6c9,6
I  0052b6cf,7
I  0052b6d6,6
I  0052b6dc,3
I  0052b6df,7
 L 00a8426c,2
I  0052b6e6,8
 M 009479e0,8
I  0052b6ee,3
I  0052b6f1,4
I  0052b6f5,4
 L 00a26470,2
I  0052b6f9,3
I  0052b6fc,5
I  0052b701,3
I  0052b704,3
I  0052b707,8
 L 1ffeffee30,1
I  0052b70f,4
I  0052b713,2
I  0052b715,4
I  0052b719,8
 L 0073b2e0,8
I  0052b721,2
I  0052b1e7,3
I  0052b1ea,4
 S 04d0ca38,8
I  0052b1ee,4
I  0052b1f2,5
 L 04d0ca48,8
I  0052b1f7,3
I  0052b1fa,6
I  0052b200,4
 M 04c77350,8
I  0052b204,7
 L 00a8426c,2
I  0052b20b,4
 S 04d0cab8,8
I  0052b20f,5
 L 00a26472,2
I  0052b214,3
I  0052b217,2
I  0052b219,4
I  0052b21d,3
I  0052b220,3
I  0052b223,8
 L 1ffeffee30,1
I  0052b22b,4
I  0052b22f,4
I  0052b233,2
I  0052b235,3
I  0052b238,4
I  0052b23c,8
 L 0073b040,8
I  0052b244,2
I  0052b723,4
 L 04d0cab8,8
I  0052b727,4
 L 00a26476,4
I  0052b72b,4
 S 04d0ca38,8
I  0052b72f,4
I  0052b733,4
 L 04c77358,8
I  0052b737,6
 L 04068d00,4
I  0052b73d,6
I  0052b743,4
 L 04c77330,8
I  0052b747,3
I  0052b74a,6
I  0052b750,5
 L 00a2647a,2
I  0052b755,4
 L 04c1c490,8
I  0052b759,3
I  0052b75c,6
I  0052b762,4
 M 04c77200,8
I  0052b766,4
 S 04d0cab8,8
I  0052b76a,4
 M 04c77350,8
I  0052b76e,6
I  0052b774,5
 L 00a2647c,2
I  0052b779,7
 L 00a8426c,2
I  0052b780,2
I  0052b782,4
I  0052b786,3
I  0052b789,3
I  0052b78c,8
 L 1ffeffee30,1
I  0052b794,4
I  0052b798,4
I  0052b79c,2
I  0052b79e,3
I  0052b7a1,4
I  0052b7a5,8
 L 0073b120,8
I  0052b7ad,2
I  0052d73a,4
 L 04d0cab8,8
I  0052d73e,4
 S 04d0ca38,8
I  0052d742,4
I  0052d746,5
 S 1ffeffeda8,8
I  0052d74b,3
I  0052d74e,5
 S 1ffeffed78,8
I  005140b0,1
 S 1ffeffed70,8
I  005140b1,4
 L 04c77208,8
I  005140b5,7
 L 0094ecd8,8
I  005140bc,3
I  005140bf,2
I  005140c1,2
 S 1ffeffed68,8
I  0057caa0,2
 S 1ffeffed60,8
I  0057caa2,2
 S 1ffeffed58,8
I  0057caa4,2
 S 1ffeffed50,8
I  0057caa6,1
 S 1ffeffed48,8
I  0057caa7,1
 S 1ffeffed40,8
I  0057caa8,4
 L 04c77208,8
I  0057caac,7
 L 0094ecab,1
I  0057cab3,6
I  0057cab9,7
 L 0094f0e8,8
I  0057cac0,3
I  0057cac3,3
I  0057cac6,4
I  0057caca,4
I  0057cace,3
I  0057cad1,3
I  0057cad4,3
I  0057cad7,10
I  0057cae1,8
I  0057cae9,7
 L 0094f060,8
I  0057caf0,7
 L 00a5b980,8
I  0057caf7,3
I  0057cafa,3
I  0057cafd,6
I  0057cb03,3
I  0057cb06,3
I  0057cb09,6
I  0057cb0f,7
 L 00959f48,8
I  0057cb16,7
 L 00959f40,8
I  0057cb1d,6
I  0057cb23,6
I  0057cb29,4
I  0057cb2d,6
I  0057cb33,6
I  0057cb39,4
I  0057cb3d,3
I  0057cb40,3
I  0057cb43,8
 L 00959d40,8
I  0057cb4b,4
 L 04c7c010,8
I  0057cb4f,3
I  0057cb52,6
I  0057cb58,4
 L 04c7c008,8
I  0057cb5c,3
 M 04c7c000,4
I  0057cb5f,3
 L 04c7fed0,8
I  0057cb62,4
 S 04c7c008,8
I  0057cb66,3
I  0057cb69,6
I  0057cb6f,4
I  0057cb73,3
 S 04c7fed0,16
I  0057cb76,7
 L 00a5b980,8
I  0057cb7d,3
I  0057cb80,4
 L 00a84108,8
I  0057cb84,4
 S 04c7fed0,16
I  0057cb88,8
 L 00a6a02c,4
I  0057cb90,8
 L 00a6a028,4
I  0057cb98,3
I  0057cb9b,8
 S 00a6a02c,4
I  0057cba3,2
I  0057cba5,6
I  0057cbab,8
 S 04c7fee8,8
I  0057cbb3,7
 L 0094f0e9,1
I  0057cbba,6
I  0057cbc0,6
 L 00a39f44,4
I  0057cbc6,2
I  0057cbc8,6
I  0057cbce,7
 S 04c7fee0,8
I  0057cbd5,4
I  0057cbd9,8
 S 04c7fef0,8
I  0057cbe1,5
 M 04c77200,8
I  0057cbe6,4
 S 04c7fef8,8
I  0057cbea,7
 L 00a5b980,8
I  0057cbf1,4
 L 00a84108,8
I  0057cbf5,7
 L 00a6a060,8
I  0057cbfc,4
 L 04c7fed8,8
I  0057cc00,4
 L 00a6a020,8
I  0057cc04,3
I  0057cc07,5
I  0057cc0c,3
I  0057cc0f,3
 S 04c7ff90,8
I  0057cc12,5
I  0057cc17,4
I  0057cc1b,4
 S 04c7fed0,16
I  0057cc1f,4
 S 00a6a020,8
I  0057cc23,3
I  0057cc26,1
 L 1ffeffed40,8
I  0057cc27,1
 L 1ffeffed48,8
I  0057cc28,2
 L 1ffeffed50,8
I  0057cc2a,2
 L 1ffeffed58,8
I  0057cc2c,2
 L 1ffeffed60,8
I  0057cc2e,1
 L 1ffeffed68,8
I  005140c3,3
I  005140c6,3
I  005140c9,2
I  005140cb,4
 L 04c7fee8,8
I  005140cf,7
 L 0094f120,8
I  005140d6,3
I  005140d9,2
I  005140db,6
I  005140e1,2
I  005140e3,3
I  005140e6,1
 L 1ffeffed70,8
I  005140e7,1
 L 1ffeffed78,8
I  0052d753,4
 M 04c77200,8
I  0052d757,5
 L 1ffeffeda8,8
I  0052d75c,3
I  0052d75f,6
I  0052d765,4
 S 04d0cab8,8
I  0052d769,3
I  0052d76c,6
I  0052d772,4
 L 00a2647e,2
I  0052d776,7
 L 00a8426c,2
I  0052d77d,3
I  0052d780,3
I  0052d783,3
I  0052d786,5
I  0052d78b,3
I  0052d78e,3
I  0052d791,8
 L 1ffeffee30,1
I  0052d799,4
I  0052d79d,2
I  0052d79f,4
I  0052d7a3,8
 L 0073b1e8,8
I  0052d7ab,2
I  0052b7af,4
 L 04d0cab8,8
I  0052b7b3,4
I  0052b7b7,5
 S 1ffeffedd0,4
I  0052b7bc,5
 S 1ffeffeda8,8
I  0052b7c1,4
 L 04c7fee8,8
I  0052b7c5,4
 S 04d0ca38,8
I  0052b7c9,3
I  0052b7cc,6
 L 0094f120,8
 S 1ffeffed78,8
I  0057d010,4
 L 04c7fef8,8
I  0057d014,3
I  0057d017,2
I  0057d019,4
 L 04c7fef0,8
I  0057d01d,4
 L 04c77210,8
I  0057d021,2
I  0057d023,4
 L 04c77218,8
I  0057d027,4
 L 04c771b0,8
I  0057d02b,4
I  0057d02f,4
 S 04c7fef0,8
I  0057d033,4
 M 04c75a80,8
I  0057d037,3
I  0057d03a,1
 L 1ffeffed78,8
I  0052b7d2,5
 L 1ffeffeda8,8
I  0052b7d7,5
 L 1ffeffedd0,4
I  0052b7dc,3
I  0052b7df,6
I  0052b7e5,4
 S 04d0cac0,8
I  0052b7e9,5
 L 00a26480,2
I  0052b7ee,3
I  0052b7f1,7
 L 00a8426c,2
I  0052b7f8,2
I  0052b7fa,4
I  0052b7fe,3
I  0052b801,3
I  0052b804,8
 L 1ffeffee30,1
I  0052b80c,4
I  0052b810,4
I  0052b814,2
I  0052b816,3
I  0052b819,4
I  0052b81d,8
 L 0073b4a0,8
I  0052b825,2
I  0052ca59,4
 L 04d0cac0,8
I  0052ca5d,4
 S 04d0ca38,8
I  0052ca61,4
I  0052ca65,8
 L 04c75a88,8
I  0052ca6d,6
I  0052ca73,5
 L 04c75a90,8
I  0052ca78,6
I  0052ca7e,4
 L 04c75aa0,8
I  0052ca82,4
I  0052ca86,4
 M 04067000,8
I  0052ca8a,4
 S 04d0cac0,8
I  0052ca8e,4
 L 04c75a98,8
I  0052ca92,4
 M 04bfd650,8
I  0052ca96,4
 S 04d0cac8,8
I  0052ca9a,4
 M 04c75a80,8
I  0052ca9e,6
I  0052caa4,5
 L 00a26484,2
I  0052caa9,7
 L 00a8426c,2
I  0052cab0,3
I  0052cab3,3
I  0052cab6,3
I  0052cab9,5
I  0052cabe,3
I  0052cac1,3
I  0052cac4,8
 L 1ffeffee30,1
I  0052cacc,4
I  0052cad0,4
I  0052cad4,2
I  0052cad6,4
I  0052cada,8
 L 0073b438,8
I  0052cae2,2
I  0052c094,3
I  0052c097,4
 L 04d0cac8,8
I  0052c09b,4
 S 04d0ca38,8
I  0052c09f,4
I  0052c0a3,5
 L 04d0ca90,8
I  0052c0a8,5
 S 04d0ca90,8
I  0052c0ad,3
I  0052c0b0,2
I  0052c0bc,5
 L 00a26487,1
I  0052c0c1,4
 L 04d0cac0,8
I  0052c0c5,4
I  0052c0c9,4
I  0052c0cd,4
I  0052c0d1,5
 L 04d0ca98,8
I  0052c0d6,5
 S 04d0ca98,8
I  0052c0db,3
I  0052c0de,2
I  0052c0ea,5
 L 00a26488,2
I  0052c0ef,7
 L 00a8426c,2
I  0052c0f6,3
I  0052c0f9,3
I  0052c0fc,3
I  0052c0ff,3
I  0052c102,5
I  0052c107,3
I  0052c10a,3
I  0052c10d,8
 L 1ffeffee30,1
I  0052c115,4
I  0052c119,2
I  0052c11b,4
I  0052c11f,8
 L 0073af48,8
I  0052c127,2
I  0052c922,5
 L 00a2648a,2
I  0052c927,7
 L 00a8426c,2
I  0052c92e,4
 S 04d0ca38,8
I  0052c932,3
I  0052c935,3
I  0052c938,5
I  0052c93d,3
I  0052c940,3
I  0052c943,8
 L 1ffeffee30,1
I  0052c94b,4
I  0052c94f,4
I  0052c953,2
I  0052c955,4
I  0052c959,8
 L 0073b0b8,8
I  0052c961,2
I  0052b503,4
 L 04d0ca08,8
I  0052b507,4
 S 04d0ca38,8
I  0052b50b,4
I  0052b50f,8
 L 04c49ec8,8
I  0052b517,6
I  0052b51d,4
 L 04c49ee0,8
I  0052b521,4
 L 00a26490,4
I  0052b525,3
 L 040643cc,4
I  0052b528,6
I  0052b52e,4
 L 040643c9,1
I  0052b532,5
I  0052b537,3
I  0052b53a,5
 L 00a2648e,2
I  0052b53f,4
I  0052b543,3
I  0052b546,5
 L 04064618,8
I  0052b54b,3
I  0052b54e,2
I  0052b550,3
I  0052b553,8
 S 04d0cac0,8
I  0052b55b,7
 L 00a8426c,2
I  0052b562,3
I  0052b565,4
 M 04c44a40,8
I  0052b569,5
I  0052b56e,4
 S 04d0cac8,8
I  0052b572,5
 L 00a26496,2
I  0052b577,2
I  0052b579,4
I  0052b57d,3
I  0052b580,3
I  0052b583,8
 L 1ffeffee30,1
I  0052b58b,4
I  0052b58f,4
I  0052b593,2
I  0052b595,3
I  0052b598,4
I  0052b59c,8
 L 0073b2e0,8
I  0052b5a4,2
I  0052b1e7,3
I  0052b1ea,4
 S 04d0ca38,8
I  0052b1ee,4
I  0052b1f2,5
 L 04d0ca48,8
I  0052b1f7,3
I  0052b1fa,6
I  0052b200,4
 M 04c77350,8
I  0052b204,7
 L 00a8426c,2
I  0052b20b,4
 S 04d0cad0,8
I  0052b20f,5
 L 00a26498,2
I  0052b214,3
I  0052b217,2
I  0052b219,4
I  0052b21d,3
I  0052b220,3
I  0052b223,8
 L 1ffeffee30,1
I  0052b22b,4
I  0052b22f,4
I  0052b233,2
I  0052b235,3
I  0052b238,4
I  0052b23c,8
 L 0073b040,8
I  0052b244,2
I  0052b723,4
 L 04d0cad0,8
I  0052b727,4
 L 00a2649c,4
I  0052b72b,4
 S 04d0ca38,8
I  0052b72f,4
I  0052b733,4
 L 04c77358,8
I  0052b737,6
 L 04068d00,4
I  0052b73d,6
I  0052b743,4
 L 04c77330,8
I  0052b747,3
I  0052b74a,6
I  0052b750,5
 L 00a264a0,2
I  0052b755,4
 L 04c1c498,8
I  0052b759,3
I  0052b75c,6
I  0052b762,4
 M 04c4c4e0,8
I  0052b766,4
 S 04d0cad0,8
I  0052b76a,4
 M 04c77350,8
I  0052b76e,6
I  0052b774,5
 L 00a264a2,2
I  0052b779,7
 L 00a8426c,2
I  0052b780,2
I  0052b782,4
I  0052b786,3
I  0052b789,3
I  0052b78c,8
 L 1ffeffee30,1
I  0052b794,4
I  0052b798,4
I  0052b79c,2
I  0052b79e,3
I  0052b7a1,4
I  0052b7a5,8
 L 0073b070,8
I  0052b7ad,2
I  0052b2f4,3
I  0052b2f7,4
 S 04d0ca38,8
I  0052b2fb,4
I  0052b2ff,5
 L 04d0ca68,8
I  0052b304,3
I  0052b307,6
I  0052b30d,5
 L 00a264a5,1
I  0052b312,4
 M 04d24670,8
I  0052b316,4
I  0052b31a,4
I  0052b31e,4
 S 04d0cad8,8
I  0052b322,5
 L 04d0ca90,8
I  0052b327,3
I  0052b32a,6
I  0052b330,4
 M 04bfd650,8
I  0052b334,7
 L 00a8426c,2
I  0052b33b,4
 S 04d0cae0,8
I  0052b33f,5
 L 00a264a6,2
I  0052b344,3
I  0052b347,2
I  0052b349,4
I  0052b34d,3
I  0052b350,3
I  0052b353,8
 L 1ffeffee30,1
I  0052b35b,4
I  0052b35f,4
I  0052b363,2
I  0052b365,3
I  0052b368,4
I  0052b36c,8
 L 0073af30,8
I  0052b374,2
I  0052ef26,4
 L 04d0cad8,8
I  0052ef2a,4
 L 04d0cae0,8
I  0052ef2e,4
 S 04d0ca38,8
I  0052ef32,4
I  0052ef36,8
 L 04d24678,8
I  0052ef3e,6
I  0052ef44,8
 L 04bfd658,8
I  0052ef4c,6
I  0052ef52,3
I  0052ef55,3
I  0052ef58,5
 S 1ffeffeda8,8
I  0052ef5d,4
I  0052ef61,5
 S 1ffeffed78,8
I  005523d0,2
 S 1ffeffed70,8
I  005523d2,2
 S 1ffeffed68,8
I  005523d4,2
 S 1ffeffed60,8
I  005523d6,2
 S 1ffeffed58,8
I  005523d8,1
 S 1ffeffed50,8
I  005523d9,1
 S 1ffeffed48,8
I  005523da,4
I  005523de,4
 L 04d24678,8
I  005523e2,7
 L 00958a2b,1
I  005523e9,6
I  005523ef,4
 L 04d24690,1
I  005523f3,3
I  005523f6,3
I  005523f9,6
I  005523ff,4
 L 04bfd658,8
I  00552403,7
 L 00958a2b,1
I  0055240a,6
I  00552410,4
 L 04bfd670,1
I  00552414,6
I  0055241a,7
I  00552421,6
I  00552427,7
I  0055242e,6
I  00552434,4
 L 04bfd660,8
I  00552438,4
 L 04d24680,8
I  0055243c,10
I  00552446,3
I  00552449,3
I  0055244c,6
I  00552452,4
 L 04bfd670,1
I  00552456,4
 L 04d24690,1
I  0055245a,4
I  0055245e,2
I  00552460,3
I  00552463,3
I  00552466,2
I  00552468,6
I  0055246e,2
I  00552470,6
I  00552476,3
I  00552479,6
I  0055247f,6
I  00552485,10
I  0055248f,3
I  00552492,6
I  00552498,3
I  0055249b,6
I  005524a1,6
I  005524a7,5
I  005524ac,5
I  005524b1,4
I  005524b5,4
I  005524b9,3
I  005524bc,6
I  005524c2,7
 L 00959f48,8
I  005524c9,7
 L 00959f40,8
I  005524d0,6
I  005524d6,6
I  005524dc,4
I  005524e0,6
I  005524e6,6
I  005524ec,3
I  005524ef,3
I  005524f2,3
I  005524f5,8
 L 00959d70,8
I  005524fd,4
 L 04bfc010,8
I  00552501,3
I  00552504,6
I  0055250a,4
 L 04bfc008,8
I  0055250e,3
 M 04bfc000,4
I  00552511,3
 L 04bfe8b0,8
I  00552514,4
 S 04bfc008,8
I  00552518,3
I  0055251b,6
I  00552521,8
 S 04bfe8b8,8
I  00552529,7
 L 00958a29,1
I  00552530,6
I  00552536,6
 L 00a39f44,4
I  0055253c,2
I  0055253e,6
I  00552544,7
 S 04bfe8b0,8
I  0055254b,3
I  0055254e,6
I  00552554,4
I  00552558,3
I  0055255b,4
 S 04bfe8c0,8
I  0055255f,4
I  00552563,8
 S 04bfe8c8,8
I  0055256b,3
I  0055256e,4
 S 04bfe8d0,1
I  00552572,6
 S 04bfe907,1
I  00552578,8
 S 04bfe8d8,8
I  00552580,3
I  00552583,3
I  00552586,2
I  00552588,2
I  0055258a,3
I  0055258d,5
 S 1ffeffed18,8
I  00554360,2
 S 1ffeffed10,8
I  00554362,2
 S 1ffeffed08,8
I  00554364,2
 S 1ffeffed00,8
I  00554366,2
 S 1ffeffecf8,8
I  00554368,1
 S 1ffeffecf0,8
I  00554369,1
 S 1ffeffece8,8
I  0055436a,4
I  0055436e,5
 S 1ffeffecd4,4
I  00554373,3
I  00554376,6
I  0055437c,4
 L 04d24690,1
I  00554380,3
I  00554383,3
I  00554386,3
I  00554389,3
I  0055438c,2
I  0055438e,3
I  00554391,3
I  00554394,4
I  00554398,3
I  0055439b,4
I  0055439f,4
I  005543a3,6
I  005543a9,4
I  005543ad,6
I  005543b3,4
I  005543b7,5
 L 04bfe8d0,1
I  005543bc,2
I  005543be,3
I  005543c1,3
I  005543c4,4
I  005543c8,4
I  005543cc,6
I  005543d2,2
I  005543d4,3
I  005543d7,3
I  005543da,2
I  005543dc,4
I  005543e0,5
 S 1ffeffecd8,8
I  005543e5,3
I  005543e8,6
I  005543ee,4
 L 1ffeffecd4,4
I  005543f2,2
I  005543f4,6
I  005543fa,3
I  005543fd,3
I  00554400,5
 L 1ffeffecd8,8
I  00554405,4
I  00554409,3
I  0055440c,4
I  00554410,4
I  00554414,3
I  00554417,3
I  0055441a,4
I  0055441e,5
 S 1ffeffecc8,8
I  00420d90,6
 L 00946eb0,8
I  04ac1a80,3
I  04ac1a83,4
I  04ac1a87,2
I  04ac1ab0,3
I  04ac1ab3,2
I  04ac1ab5,3
I  04ac1ab8,2
I  04ac1aba,3
I  04ac1abd,2
I  04ac1ad5,4
 L 04d246a3,4
I  04ac1ad9,2
 L 04d246a0,4
I  04ac1adb,4
 S 04bfe8e3,4
I  04ac1adf,2
 S 04bfe8e0,4
I  04ac1ae1,1
 L 1ffeffecc8,8
I  00554423,2
I  00554425,4
I  00554429,1
 L 1ffeffece8,8
I  0055442a,1
 L 1ffeffecf0,8
I  0055442b,2
 L 1ffeffecf8,8
I  0055442d,2
 L 1ffeffed00,8
I  0055442f,2
 L 1ffeffed08,8
I  00554431,2
 L 1ffeffed10,8
I  00554433,1
 L 1ffeffed18,8
I  00552592,3
I  00552595,3
I  00552598,2
I  0055259a,3
I  0055259d,3
I  005525a0,3
I  005525a3,5
 S 1ffeffed18,8
I  00554360,2
 S 1ffeffed10,8
I  00554362,2
 S 1ffeffed08,8
I  00554364,2
 S 1ffeffed00,8
I  00554366,2
 S 1ffeffecf8,8
I  00554368,1
 S 1ffeffecf0,8
I  00554369,1
 S 1ffeffece8,8
I  0055436a,4
I  0055436e,5
 S 1ffeffecd4,4
I  00554373,3
I  00554376,6
I  0055437c,4
 L 04bfd670,1
I  00554380,3
I  00554383,3
I  00554386,3
I  00554389,3
I  0055438c,2
I  0055438e,3
I  00554391,3
I  00554394,4
I  00554398,3
I  0055439b,4
I  0055439f,4
I  005543a3,6
I  005543a9,4
I  005543ad,6
I  005543b3,4
I  005543b7,5
 L 04bfe8d0,1
I  005543bc,2
I  005543be,3
I  005543c1,3
I  005543c4,4
I  005543c8,4
I  005543cc,6
I  005543d2,2
I  005543d4,3
I  005543d7,3
I  005543da,2
I  005543dc,4
I  005543e0,5
 S 1ffeffecd8,8
I  005543e5,3
I  005543e8,6
I  005543ee,4
 L 1ffeffecd4,4
I  005543f2,2
I  005543f4,6
I  005543fa,3
I  005543fd,3
I  00554400,5
 L 1ffeffecd8,8
I  00554405,4
I  00554409,3
I  0055440c,4
I  00554410,4
I  00554414,3
I  00554417,3
I  0055441a,4
I  0055441e,5
 S 1ffeffecc8,8
I  00420d90,6
 L 00946eb0,8
I  04ac1a80,3
I  04ac1a83,4
I  04ac1a87,2
I  04ac1a89,4
 L 04bfd680,32
I  04ac1a8d,4
I  04ac1a91,6
I  04ac1a97,6
 L 04bfd680,32
I  04ac1a9d,4
 S 04bfe8e7,32
I  04ac1aa1,6
 S 04bfe8e7,32
I  04ac1aa7,3
I  04ac1aaa,1
 L 1ffeffecc8,8
I  00554423,2
I  00554425,4
I  00554429,1
 L 1ffeffece8,8
I  0055442a,1
 L 1ffeffecf0,8
I  0055442b,2
 L 1ffeffecf8,8
I  0055442d,2
 L 1ffeffed00,8
I  0055442f,2
 L 1ffeffed08,8
I  00554431,2
 L 1ffeffed10,8
I  00554433,1
 L 1ffeffed18,8
I  005525a8,4
I  005525ac,3
I  005525af,1
 L 1ffeffed48,8
I  005525b0,1
 L 1ffeffed50,8
I  005525b1,2
 L 1ffeffed58,8
I  005525b3,2
 L 1ffeffed60,8
I  005525b5,2
 L 1ffeffed68,8
I  005525b7,2
 L 1ffeffed70,8
I  005525b9,1
 L 1ffeffed78,8
I  0052ef66,5
 L 1ffeffeda8,8
I  0052ef6b,4
 S 04d0cad8,8
I  0052ef6f,4
 M 04d24670,8
I  0052ef73,6
I  0052ef79,5
 M 04bfd650,8
I  0052ef7e,6
I  0052ef84,5
 L 04d0cad8,8
I  0052ef89,6
I  0052ef8f,5
 L 00a264aa,2
I  0052ef94,7
 L 00a8426c,2
I  0052ef9b,3
I  0052ef9e,3
I  0052efa1,5
I  0052efa6,3
I  0052efa9,3
I  0052efac,8
 L 1ffeffee30,1
I  0052efb4,4
I  0052efb8,4
I  0052efbc,2
I  0052efbe,4
I  0052efc2,8
 L 0073b378,8
I  0052efca,2
I  0052b8d0,5
I  0052b8d5,4
 S 04d0ca38,8
I  0052b8d9,4
I  0052b8dd,3
I  0052b8e0,2
I  0052b8e2,6
 L 04d0cac0,8
I  0052b8e8,3
I  0052b8eb,3
I  0052b8ee,2
I  0052b8f0,2
I  0052b8f2,5
 L 04d0cac8,8
I  0052b8f7,8
 L 04c44a48,8
I  0052b8ff,6
I  0052b905,5
 L 00a264ae,2
I  0052b90a,7
 L 00a8426c,2
I  0052b911,2
I  0052b913,4
I  0052b917,3
I  0052b91a,3
I  0052b91d,8
 L 1ffeffee30,1
I  0052b925,4
I  0052b929,4
I  0052b92d,2
I  0052b92f,3
I  0052b932,4
I  0052b936,8
 L 0073afb0,8
I  0052b93e,2
I  0052b940,5
 L 00a264b0,2
I  0052b945,4
 S 04d0ca38,8
I  0052b949,4
I  0052b94d,4
I  0052b951,6
I  0052b957,3
I  0052b95a,5
 S 00a264b0,2
I  0052b95f,5
I  0052b964,3
I  0052b967,2
I  0052b969,6
 L 04d0cac0,8
I  0052b96f,3
I  0052b972,6
 L 1ffeffed90,8
I  0052b978,3
I  0052b97b,4
I  0052b97f,4
 S 1ffeffeda8,4
I  0052b983,2
I  0052b985,2
I  0052b987,2
I  0052b989,5
 L 04d0cac8,8
I  0052b98e,6
I  0052b994,3
I  0052b997,4
 L 04c44a48,8
I  0052b99b,7
I  0052b9a2,6
I  005328a2,5
 L 00a84108,8
I  005328a7,8
 L 00a6a308,8
I  005328af,6
I  005328b5,4
 L 04c44a70,8
I  005328b9,5
 S 1ffeffedd0,8
I  005328be,4
 L 00a2fbd0,1
I  005328c2,6
I  005328c8,3
I  005328cb,5
 L 1ffeffed90,8
I  005328d0,3
I  005328d3,2
I  005328d5,3
I  005328d8,3
I  005328db,4
I  005328df,3
I  005328e2,5
I  005328e7,3
I  005328ea,5
 S 1ffeffed78,8
I  00525860,2
 S 1ffeffed70,8
I  00525862,3
I  00525865,3
I  00525868,2
 S 1ffeffed68,8
I  0052586a,3
I  0052586d,2
 S 1ffeffed60,8
I  0052586f,3
I  00525872,2
 S 1ffeffed58,8
I  00525874,3
I  00525877,1
 S 1ffeffed50,8
I  00525878,1
 S 1ffeffed48,8
I  00525879,4
I  0052587d,4
 L 04c44a70,8
I  00525881,7
 L 00a84228,8
I  00525888,3
 L 00a2fbec,4
I  0052588b,3
 L 00a2fbe4,4
I  0052588e,2
I  00525890,3
I  00525893,4
I  00525897,3
I  0052589a,6
I  005258a0,7
 L 00a84230,8
I  005258a7,3
I  005258aa,4
I  005258ae,3
I  005258b1,6
I  005258b7,4
I  005258bb,7
 S 00a84228,8
I  005258c2,5
 L 04c44a58,8
I  005258c7,3
 S 04d0caf8,8
I  005258ca,5
 M 00a2fba0,8
I  005258cf,4
 S 04d0cb08,8
I  005258d3,5
 L 04c44a50,8
I  005258d8,4
 S 04d0cb18,8
I  005258dc,4
 S 04d0cb00,8
I  005258e0,3
I  005258e3,2
I  005258e5,7
I  005258ec,2
I  005258ee,3
 S 04d0cb38,4
I  005258f1,4
I  005258f5,4
 S 04d0cb10,8
I  005258f9,8
 S 04d0cb20,8
I  00525901,4
 S 04d0cb30,8
I  00525905,4
 S 04d0cb3c,2
I  00525909,2
I  0052590b,2
I  0052590d,4
I  00525911,2
I  00525913,4
 S 1ffeffed30,8
I  00525917,5
 S 1ffeffed28,8
I  0041f1c0,6
 L 009460c8,8
I  04ac2480,4
I  04ac2484,3
I  04ac2487,4
I  04ac248b,6
I  04ac2560,5
I  04ac2565,3
I  04ac2568,2
I  04ac256a,3
I  04ac256d,2
I  04ac2590,4
 S 04d0cb40,8
I  04ac2594,6
 S 04d0cb40,8
I  04ac259a,1
 L 1ffeffed28,8
I  0052591c,4
 L 1ffeffed30,8
I  00525920,3
I  00525923,3
I  00525926,3
I  00525929,3
I  0052592c,3
I  0052592f,3
I  00525932,5
 S 1ffeffed28,8
I  00528cc0,2
 S 1ffeffed20,8
I  00528cc2,3
I  00528cc5,3
I  00528cc8,2
 S 1ffeffed18,8
I  00528cca,3
I  00528ccd,2
 S 1ffeffed10,8
I  00528ccf,3
I  00528cd2,3
I  00528cd5,2
 S 1ffeffed08,8
I  00528cd7,1
 S 1ffeffed00,8
I  00528cd8,1
 S 1ffeffecf8,8
I  00528cd9,3
I  00528cdc,7
I  00528ce3,4
 L 04c44a70,8
I  00528ce7,4
 L 00a2fbd8,4
I  00528ceb,3
 L 00a2fbe0,4
I  00528cee,2
I  00528cf0,3
I  00528cf3,3
 L 00a2fbd0,4
I  00528cf6,3
I  00528cf9,6
I  00528cff,3
I  00528d02,3
I  00528d05,3
I  00528d08,4
I  00528d0c,2
I  00528d0e,3
I  00528d11,2
I  00528d58,2
I  00528d5a,6
I  00529270,3
I  00529273,6
I  00529279,4
I  0052927d,3
I  00529280,5
 S 1ffeffeca0,8
I  00529285,3
I  00529288,6
I  0052928e,3
I  00529291,5
 S 1ffeffec98,8
I  00529296,5
 S 1ffeffec90,8
I  0052929b,5
 S 1ffeffec88,8
I  005292a0,5
 S 1ffeffec80,8
I  005292a5,5
 S 1ffeffec78,8
I  005292aa,5
 S 1ffeffec68,8
I  00507270,1
 S 1ffeffec60,8
I  00507271,3
