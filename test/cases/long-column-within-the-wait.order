My quilt
239 patches, 238 seams (32 partial), 16 sittings.
Where two seams cross, one is sewn as shorter seams, such as 95.1 and 95.2.

Sitting 1
[ ] Seam 95.2: sew "m0" to "n0" to make strip A.
[ ] Seam 96.2: sew "m1" to "n1" to make strip B.
[ ] Seam 97.2: sew "m2" to "n2" to make strip C.
[ ] Seam 98.2: sew "m3" to "n3" to make strip D.
[ ] Seam 99.2: sew "m4" to "n4" to make strip E.
[ ] Seam 100.2: sew "m5" to "n5" to make strip F.
[ ] Seam 101.2: sew "m6" to "n6" to make strip G.
[ ] Seam 102.2: sew "m7" to "n7" to make strip H.
[ ] Seam 103.2: sew "m8" to "n8" to make strip J.
[ ] Seam 104.2: sew "m9" to "n9" to make strip K.
[ ] Seam 105.2: sew "m10" to "n10" to make strip L.
[ ] Seam 106.2: sew "m11" to "n11" to make strip M.
[ ] Seam 107.2: sew "m12" to "n12" to make strip N.
[ ] Seam 108.2: sew "m13" to "n13" to make strip P.
[ ] Seam 109.2: sew "m14" to "n14" to make strip Q.
[ ] Seam 110.2: sew "m15" to "n15" to make strip R.
[ ] Seam 159.1: sew "a0" to "b0" to make strip S.
[ ] Seam 159.2: sew "g0" to "c0" to make strip T.
[ ] Seam 159.3: sew "l0" to "h0" to make strip U.
[ ] Seam 160: sew "j0" to "k0" to make strip V.
[ ] Seam 161.1: sew "a1" to "b1" to make strip W.
[ ] Seam 161.2: sew "g1" to "c1" to make strip X.
[ ] Seam 161.3: sew "l1" to "h1" to make strip Y.
[ ] Seam 162: sew "j1" to "k1" to make strip Z.
[ ] Seam 163.1: sew "a2" to "b2" to make strip AA.
[ ] Seam 163.2: sew "g2" to "c2" to make strip AB.
[ ] Seam 163.3: sew "l2" to "h2" to make strip AC.
[ ] Seam 164: sew "j2" to "k2" to make strip AD.
[ ] Seam 165.1: sew "a3" to "b3" to make strip AE.
[ ] Seam 165.2: sew "g3" to "c3" to make strip AF.
[ ] Seam 165.3: sew "l3" to "h3" to make strip AG.
[ ] Seam 166: sew "j3" to "k3" to make strip AH.
[ ] Seam 167.1: sew "a4" to "b4" to make strip AJ.
[ ] Seam 167.2: sew "g4" to "c4" to make strip AK.
[ ] Seam 167.3: sew "l4" to "h4" to make strip AL.
[ ] Seam 168: sew "j4" to "k4" to make strip AM.
[ ] Seam 169.1: sew "a5" to "b5" to make strip AN.
[ ] Seam 169.2: sew "g5" to "c5" to make strip AP.
[ ] Seam 169.3: sew "l5" to "h5" to make strip AQ.
[ ] Seam 170: sew "j5" to "k5" to make strip AR.
[ ] Seam 171.1: sew "a6" to "b6" to make strip AS.
[ ] Seam 171.2: sew "g6" to "c6" to make strip AT.
[ ] Seam 171.3: sew "l6" to "h6" to make strip AU.
[ ] Seam 172: sew "j6" to "k6" to make strip AV.
[ ] Seam 173.1: sew "a7" to "b7" to make strip AW.
[ ] Seam 173.2: sew "g7" to "c7" to make strip AX.
[ ] Seam 173.3: sew "l7" to "h7" to make strip AY.
[ ] Seam 174: sew "j7" to "k7" to make strip AZ.
[ ] Seam 175.1: sew "a8" to "b8" to make strip BA.
[ ] Seam 175.2: sew "g8" to "c8" to make strip BB.
[ ] Seam 175.3: sew "l8" to "h8" to make strip BC.
[ ] Seam 176: sew "j8" to "k8" to make strip BD.
[ ] Seam 177.1: sew "a9" to "b9" to make strip BE.
[ ] Seam 177.2: sew "g9" to "c9" to make strip BF.
[ ] Seam 177.3: sew "l9" to "h9" to make strip BG.
[ ] Seam 178: sew "j9" to "k9" to make strip BH.
[ ] Seam 179.1: sew "a10" to "b10" to make strip BJ.
[ ] Seam 179.2: sew "g10" to "c10" to make strip BK.
[ ] Seam 179.3: sew "l10" to "h10" to make strip BL.
[ ] Seam 180: sew "j10" to "k10" to make strip BM.
[ ] Seam 181.1: sew "a11" to "b11" to make strip BN.
[ ] Seam 181.2: sew "g11" to "c11" to make strip BP.
[ ] Seam 181.3: sew "l11" to "h11" to make strip BQ.
[ ] Seam 182: sew "j11" to "k11" to make strip BR.
[ ] Seam 183.1: sew "a12" to "b12" to make strip BS.
[ ] Seam 183.2: sew "g12" to "c12" to make strip BT.
[ ] Seam 183.3: sew "l12" to "h12" to make strip BU.
[ ] Seam 184: sew "j12" to "k12" to make strip BV.
[ ] Seam 185.1: sew "a13" to "b13" to make strip BW.
[ ] Seam 185.2: sew "g13" to "c13" to make strip BX.
[ ] Seam 185.3: sew "l13" to "h13" to make strip BY.
[ ] Seam 186: sew "j13" to "k13" to make strip BZ.
[ ] Seam 187.1: sew "a14" to "b14" to make strip CA.
[ ] Seam 187.2: sew "g14" to "c14" to make strip CB.
[ ] Seam 187.3: sew "l14" to "h14" to make strip CC.
[ ] Seam 188: sew "j14" to "k14" to make strip CD.
[ ] Seam 189.1: sew "a15" to "b15" to make strip CE.
[ ] Seam 189.2: sew "g15" to "c15" to make strip CF.
[ ] Seam 189.3: sew "l15" to "h15" to make strip CG.
[ ] Seam 190: sew "j15" to "k15" to make strip CH.

Sitting 2
[ ] START partial seam 1: sew strip S to "f0", part way, to make block CJ.
    Line up "a0" with "f0" at the end away from "e0".
    Sew from there, and stop halfway along the shorter patch.
[ ] START partial seam 7: sew strip W to "f1", part way, to make block CK.
    Line up "a1" with "f1" at the end away from "e1".
    Sew from there, and stop halfway along the shorter patch.
[ ] START partial seam 13: sew strip AA to "f2", part way, to make block CL.
    Line up "a2" with "f2" at the end away from "e2".
    Sew from there, and stop halfway along the shorter patch.
[ ] START partial seam 19: sew strip AE to "f3", part way, to make block CM.
    Line up "a3" with "f3" at the end away from "e3".
    Sew from there, and stop halfway along the shorter patch.
[ ] START partial seam 25: sew strip AJ to "f4", part way, to make block CN.
    Line up "a4" with "f4" at the end away from "e4".
    Sew from there, and stop halfway along the shorter patch.
[ ] START partial seam 31: sew strip AN to "f5", part way, to make block CP.
    Line up "a5" with "f5" at the end away from "e5".
    Sew from there, and stop halfway along the shorter patch.
[ ] START partial seam 37: sew strip AS to "f6", part way, to make block CQ.
    Line up "a6" with "f6" at the end away from "e6".
    Sew from there, and stop halfway along the shorter patch.
[ ] START partial seam 43: sew strip AW to "f7", part way, to make block CR.
    Line up "a7" with "f7" at the end away from "e7".
    Sew from there, and stop halfway along the shorter patch.
[ ] START partial seam 49: sew strip BA to "f8", part way, to make block CS.
    Line up "a8" with "f8" at the end away from "e8".
    Sew from there, and stop halfway along the shorter patch.
[ ] START partial seam 55: sew strip BE to "f9", part way, to make block CT.
    Line up "a9" with "f9" at the end away from "e9".
    Sew from there, and stop halfway along the shorter patch.
[ ] START partial seam 61: sew strip BJ to "f10", part way, to make block CU.
    Line up "a10" with "f10" at the end away from "e10".
    Sew from there, and stop halfway along the shorter patch.
[ ] START partial seam 67: sew strip BN to "f11", part way, to make block CV.
    Line up "a11" with "f11" at the end away from "e11".
    Sew from there, and stop halfway along the shorter patch.
[ ] START partial seam 73: sew strip BS to "f12", part way, to make block CW.
    Line up "a12" with "f12" at the end away from "e12".
    Sew from there, and stop halfway along the shorter patch.
[ ] START partial seam 79: sew strip BW to "f13", part way, to make block CX.
    Line up "a13" with "f13" at the end away from "e13".
    Sew from there, and stop halfway along the shorter patch.
[ ] START partial seam 85: sew strip CA to "f14", part way, to make block CY.
    Line up "a14" with "f14" at the end away from "e14".
    Sew from there, and stop halfway along the shorter patch.
[ ] START partial seam 91: sew strip CE to "f15", part way, to make block CZ.
    Line up "a15" with "f15" at the end away from "e15".
    Sew from there, and stop halfway along the shorter patch.

Sitting 3
[ ] Seam 111: sew block CJ to strip T to make block DA.
    Match "b0" with "c0", and "f0" with "g0".
[ ] Seam 112: sew block CK to strip X to make block DB.
    Match "b1" with "c1", and "f1" with "g1".
[ ] Seam 113: sew block CL to strip AB to make block DC.
    Match "b2" with "c2", and "f2" with "g2".
[ ] Seam 114: sew block CM to strip AF to make block DD.
    Match "b3" with "c3", and "f3" with "g3".
[ ] Seam 115: sew block CN to strip AK to make block DE.
    Match "b4" with "c4", and "f4" with "g4".
[ ] Seam 116: sew block CP to strip AP to make block DF.
    Match "b5" with "c5", and "f5" with "g5".
[ ] Seam 117: sew block CQ to strip AT to make block DG.
    Match "b6" with "c6", and "f6" with "g6".
[ ] Seam 118: sew block CR to strip AX to make block DH.
    Match "b7" with "c7", and "f7" with "g7".
[ ] Seam 119: sew block CS to strip BB to make block DJ.
    Match "b8" with "c8", and "f8" with "g8".
[ ] Seam 120: sew block CT to strip BF to make block DK.
    Match "b9" with "c9", and "f9" with "g9".
[ ] Seam 121: sew block CU to strip BK to make block DL.
    Match "b10" with "c10", and "f10" with "g10".
[ ] Seam 122: sew block CV to strip BP to make block DM.
    Match "b11" with "c11", and "f11" with "g11".
[ ] Seam 123: sew block CW to strip BT to make block DN.
    Match "b12" with "c12", and "f12" with "g12".
[ ] Seam 124: sew block CX to strip BX to make block DP.
    Match "b13" with "c13", and "f13" with "g13".
[ ] Seam 125: sew block CY to strip CB to make block DQ.
    Match "b14" with "c14", and "f14" with "g14".
[ ] Seam 126: sew block CZ to strip CF to make block DR.
    Match "b15" with "c15", and "f15" with "g15".

Sitting 4
[ ] Seam 3: sew block DA to strip V to make block DS.
    "j0" runs from "f0" to "g0".
[ ] Seam 9: sew block DB to strip Z to make block DT.
    "j1" runs from "f1" to "g1".
[ ] Seam 15: sew block DC to strip AD to make block DU.
    "j2" runs from "f2" to "g2".
[ ] Seam 21: sew block DD to strip AH to make block DV.
    "j3" runs from "f3" to "g3".
[ ] Seam 27: sew block DE to strip AM to make block DW.
    "j4" runs from "f4" to "g4".
[ ] Seam 33: sew block DF to strip AR to make block DX.
    "j5" runs from "f5" to "g5".
[ ] Seam 39: sew block DG to strip AV to make block DY.
    "j6" runs from "f6" to "g6".
[ ] Seam 45: sew block DH to strip AZ to make block DZ.
    "j7" runs from "f7" to "g7".
[ ] Seam 51: sew block DJ to strip BD to make block EA.
    "j8" runs from "f8" to "g8".
[ ] Seam 57: sew block DK to strip BH to make block EB.
    "j9" runs from "f9" to "g9".
[ ] Seam 63: sew block DL to strip BM to make block EC.
    "j10" runs from "f10" to "g10".
[ ] Seam 69: sew block DM to strip BR to make block ED.
    "j11" runs from "f11" to "g11".
[ ] Seam 75: sew block DN to strip BV to make block EE.
    "j12" runs from "f12" to "g12".
[ ] Seam 81: sew block DP to strip BZ to make block EF.
    "j13" runs from "f13" to "g13".
[ ] Seam 87: sew block DQ to strip CD to make block EG.
    "j14" runs from "f14" to "g14".
[ ] Seam 93: sew block DR to strip CH to make block EH.
    "j15" runs from "f15" to "g15".

Sitting 5
[ ] Seam 95.1: sew "e0" to block DS to make block EJ.
    "e0" runs from "f0" to "j0".
[ ] Seam 96.1: sew "e1" to block DT to make block EK.
    "e1" runs from "f1" to "j1".
[ ] Seam 97.1: sew "e2" to block DU to make block EL.
    "e2" runs from "f2" to "j2".
[ ] Seam 98.1: sew "e3" to block DV to make block EM.
    "e3" runs from "f3" to "j3".
[ ] Seam 99.1: sew "e4" to block DW to make block EN.
    "e4" runs from "f4" to "j4".
[ ] Seam 100.1: sew "e5" to block DX to make block EP.
    "e5" runs from "f5" to "j5".
[ ] Seam 101.1: sew "e6" to block DY to make block EQ.
    "e6" runs from "f6" to "j6".
[ ] Seam 102.1: sew "e7" to block DZ to make block ER.
    "e7" runs from "f7" to "j7".
[ ] Seam 103.1: sew "e8" to block EA to make block ES.
    "e8" runs from "f8" to "j8".
[ ] Seam 104.1: sew "e9" to block EB to make block ET.
    "e9" runs from "f9" to "j9".
[ ] Seam 105.1: sew "e10" to block EC to make block EU.
    "e10" runs from "f10" to "j10".
[ ] Seam 106.1: sew "e11" to block ED to make block EV.
    "e11" runs from "f11" to "j11".
[ ] Seam 107.1: sew "e12" to block EE to make block EW.
    "e12" runs from "f12" to "j12".
[ ] Seam 108.1: sew "e13" to block EF to make block EX.
    "e13" runs from "f13" to "j13".
[ ] Seam 109.1: sew "e14" to block EG to make block EY.
    "e14" runs from "f14" to "j14".
[ ] Seam 110.1: sew "e15" to block EH to make block EZ.
    "e15" runs from "f15" to "j15".

Sitting 6
[ ] FINISH partial seam 1: close it in block EJ to make block FA.
    "a0" runs from "e0" to "f0".
    Sew on from where you stopped.
[ ] FINISH partial seam 7: close it in block EK to make block FB.
    "a1" runs from "e1" to "f1".
    Sew on from where you stopped.
[ ] FINISH partial seam 13: close it in block EL to make block FC.
    "a2" runs from "e2" to "f2".
    Sew on from where you stopped.
[ ] FINISH partial seam 19: close it in block EM to make block FD.
    "a3" runs from "e3" to "f3".
    Sew on from where you stopped.
[ ] FINISH partial seam 25: close it in block EN to make block FE.
    "a4" runs from "e4" to "f4".
    Sew on from where you stopped.
[ ] FINISH partial seam 31: close it in block EP to make block FF.
    "a5" runs from "e5" to "f5".
    Sew on from where you stopped.
[ ] FINISH partial seam 37: close it in block EQ to make block FG.
    "a6" runs from "e6" to "f6".
    Sew on from where you stopped.
[ ] FINISH partial seam 43: close it in block ER to make block FH.
    "a7" runs from "e7" to "f7".
    Sew on from where you stopped.
[ ] FINISH partial seam 49: close it in block ES to make block FJ.
    "a8" runs from "e8" to "f8".
    Sew on from where you stopped.
[ ] FINISH partial seam 55: close it in block ET to make block FK.
    "a9" runs from "e9" to "f9".
    Sew on from where you stopped.
[ ] FINISH partial seam 61: close it in block EU to make block FL.
    "a10" runs from "e10" to "f10".
    Sew on from where you stopped.
[ ] FINISH partial seam 67: close it in block EV to make block FM.
    "a11" runs from "e11" to "f11".
    Sew on from where you stopped.
[ ] FINISH partial seam 73: close it in block EW to make block FN.
    "a12" runs from "e12" to "f12".
    Sew on from where you stopped.
[ ] FINISH partial seam 79: close it in block EX to make block FP.
    "a13" runs from "e13" to "f13".
    Sew on from where you stopped.
[ ] FINISH partial seam 85: close it in block EY to make block FQ.
    "a14" runs from "e14" to "f14".
    Sew on from where you stopped.
[ ] FINISH partial seam 91: close it in block EZ to make block FR.
    "a15" runs from "e15" to "f15".
    Sew on from where you stopped.

Sitting 7
[ ] START partial seam 2: sew "d0" to strip U, part way, to make block FS.
    Line up "d0" with "h0" at the end away from "i0".
    Sew from there, and stop halfway along the shorter patch.
[ ] START partial seam 8: sew "d1" to strip Y, part way, to make block FT.
    Line up "d1" with "h1" at the end away from "i1".
    Sew from there, and stop halfway along the shorter patch.
[ ] START partial seam 14: sew "d2" to strip AC, part way, to make block FU.
    Line up "d2" with "h2" at the end away from "i2".
    Sew from there, and stop halfway along the shorter patch.
[ ] START partial seam 20: sew "d3" to strip AG, part way, to make block FV.
    Line up "d3" with "h3" at the end away from "i3".
    Sew from there, and stop halfway along the shorter patch.
[ ] START partial seam 26: sew "d4" to strip AL, part way, to make block FW.
    Line up "d4" with "h4" at the end away from "i4".
    Sew from there, and stop halfway along the shorter patch.
[ ] START partial seam 32: sew "d5" to strip AQ, part way, to make block FX.
    Line up "d5" with "h5" at the end away from "i5".
    Sew from there, and stop halfway along the shorter patch.
[ ] START partial seam 38: sew "d6" to strip AU, part way, to make block FY.
    Line up "d6" with "h6" at the end away from "i6".
    Sew from there, and stop halfway along the shorter patch.
[ ] START partial seam 44: sew "d7" to strip AY, part way, to make block FZ.
    Line up "d7" with "h7" at the end away from "i7".
    Sew from there, and stop halfway along the shorter patch.
[ ] START partial seam 50: sew "d8" to strip BC, part way, to make block GA.
    Line up "d8" with "h8" at the end away from "i8".
    Sew from there, and stop halfway along the shorter patch.
[ ] START partial seam 56: sew "d9" to strip BG, part way, to make block GB.
    Line up "d9" with "h9" at the end away from "i9".
    Sew from there, and stop halfway along the shorter patch.
[ ] START partial seam 62: sew "d10" to strip BL, part way, to make block GC.
    Line up "d10" with "h10" at the end away from "i10".
    Sew from there, and stop halfway along the shorter patch.
[ ] START partial seam 68: sew "d11" to strip BQ, part way, to make block GD.
    Line up "d11" with "h11" at the end away from "i11".
    Sew from there, and stop halfway along the shorter patch.
[ ] START partial seam 74: sew "d12" to strip BU, part way, to make block GE.
    Line up "d12" with "h12" at the end away from "i12".
    Sew from there, and stop halfway along the shorter patch.
[ ] START partial seam 80: sew "d13" to strip BY, part way, to make block GF.
    Line up "d13" with "h13" at the end away from "i13".
    Sew from there, and stop halfway along the shorter patch.
[ ] START partial seam 86: sew "d14" to strip CC, part way, to make block GG.
    Line up "d14" with "h14" at the end away from "i14".
    Sew from there, and stop halfway along the shorter patch.
[ ] START partial seam 92: sew "d15" to strip CG, part way, to make block GH.
    Line up "d15" with "h15" at the end away from "i15".
    Sew from there, and stop halfway along the shorter patch.

Sitting 8
[ ] Seam 127: sew block FA to block FS to make block GJ.
    Match "c0" with "d0", and "k0" with "l0".
[ ] Seam 128: sew block FB to block FT to make block GK.
    Match "c1" with "d1", and "k1" with "l1".
[ ] Seam 129: sew block FC to block FU to make block GL.
    Match "c2" with "d2", and "k2" with "l2".
[ ] Seam 130: sew block FD to block FV to make block GM.
    Match "c3" with "d3", and "k3" with "l3".
[ ] Seam 131: sew block FE to block FW to make block GN.
    Match "c4" with "d4", and "k4" with "l4".
[ ] Seam 132: sew block FF to block FX to make block GP.
    Match "c5" with "d5", and "k5" with "l5".
[ ] Seam 133: sew block FG to block FY to make block GQ.
    Match "c6" with "d6", and "k6" with "l6".
[ ] Seam 134: sew block FH to block FZ to make block GR.
    Match "c7" with "d7", and "k7" with "l7".
[ ] Seam 135: sew block FJ to block GA to make block GS.
    Match "c8" with "d8", and "k8" with "l8".
[ ] Seam 136: sew block FK to block GB to make block GT.
    Match "c9" with "d9", and "k9" with "l9".
[ ] Seam 137: sew block FL to block GC to make block GU.
    Match "c10" with "d10", and "k10" with "l10".
[ ] Seam 138: sew block FM to block GD to make block GV.
    Match "c11" with "d11", and "k11" with "l11".
[ ] Seam 139: sew block FN to block GE to make block GW.
    Match "c12" with "d12", and "k12" with "l12".
[ ] Seam 140: sew block FP to block GF to make block GX.
    Match "c13" with "d13", and "k13" with "l13".
[ ] Seam 141: sew block FQ to block GG to make block GY.
    Match "c14" with "d14", and "k14" with "l14".
[ ] Seam 142: sew block FR to block GH to make block GZ.
    Match "c15" with "d15", and "k15" with "l15".

Sitting 9
[ ] Seam 4: sew block GJ to strip A to make block HA.
    Match "e0" with "m0", and "l0" with "n0".
[ ] Seam 6: sew "sash 1" to block GK to make block HB.
    "sash 1" runs from "a1" to "d1".
[ ] Seam 12: sew "sash 2" to block GL to make block HC.
    "sash 2" runs from "a2" to "d2".
[ ] Seam 18: sew "sash 3" to block GM to make block HD.
    "sash 3" runs from "a3" to "d3".
[ ] Seam 24: sew "sash 4" to block GN to make block HE.
    "sash 4" runs from "a4" to "d4".
[ ] Seam 30: sew "sash 5" to block GP to make block HF.
    "sash 5" runs from "a5" to "d5".
[ ] Seam 36: sew "sash 6" to block GQ to make block HG.
    "sash 6" runs from "a6" to "d6".
[ ] Seam 42: sew "sash 7" to block GR to make block HH.
    "sash 7" runs from "a7" to "d7".
[ ] Seam 48: sew "sash 8" to block GS to make block HJ.
    "sash 8" runs from "a8" to "d8".
[ ] Seam 54: sew "sash 9" to block GT to make block HK.
    "sash 9" runs from "a9" to "d9".
[ ] Seam 60: sew "sash 10" to block GU to make block HL.
    "sash 10" runs from "a10" to "d10".
[ ] Seam 66: sew "sash 11" to block GV to make block HM.
    "sash 11" runs from "a11" to "d11".
[ ] Seam 72: sew "sash 12" to block GW to make block HN.
    "sash 12" runs from "a12" to "d12".
[ ] Seam 78: sew "sash 13" to block GX to make block HP.
    "sash 13" runs from "a13" to "d13".
[ ] Seam 84: sew "sash 14" to block GY to make block HQ.
    "sash 14" runs from "a14" to "d14".
[ ] Seam 90: sew "sash 15" to block GZ to make block HR.
    "sash 15" runs from "a15" to "d15".

Sitting 10
[ ] Seam 10: sew block HB to strip B to make block HS.
    Match "e1" with "m1", and "l1" with "n1".
[ ] Seam 16: sew block HC to strip C to make block HT.
    Match "e2" with "m2", and "l2" with "n2".
[ ] Seam 22: sew block HD to strip D to make block HU.
    Match "e3" with "m3", and "l3" with "n3".
[ ] Seam 28: sew block HE to strip E to make block HV.
    Match "e4" with "m4", and "l4" with "n4".
[ ] Seam 34: sew block HF to strip F to make block HW.
    Match "e5" with "m5", and "l5" with "n5".
[ ] Seam 40: sew block HG to strip G to make block HX.
    Match "e6" with "m6", and "l6" with "n6".
[ ] Seam 46: sew block HH to strip H to make block HY.
    Match "e7" with "m7", and "l7" with "n7".
[ ] Seam 52: sew block HJ to strip J to make block HZ.
    Match "e8" with "m8", and "l8" with "n8".
[ ] Seam 58: sew block HK to strip K to make block JA.
    Match "e9" with "m9", and "l9" with "n9".
[ ] Seam 64: sew block HL to strip L to make block JB.
    Match "e10" with "m10", and "l10" with "n10".
[ ] Seam 70: sew block HM to strip M to make block JC.
    Match "e11" with "m11", and "l11" with "n11".
[ ] Seam 76: sew block HN to strip N to make block JD.
    Match "e12" with "m12", and "l12" with "n12".
[ ] Seam 82: sew block HP to strip P to make block JE.
    Match "e13" with "m13", and "l13" with "n13".
[ ] Seam 88: sew block HQ to strip Q to make block JF.
    Match "e14" with "m14", and "l14" with "n14".
[ ] Seam 94: sew block HR to strip R to make block JG.
    Match "e15" with "m15", and "l15" with "n15".
[ ] Seam 143: sew block HA to "i0" to make block JH.
    "i0" runs from "h0" to "n0".

Sitting 11
[ ] FINISH partial seam 2: close it in block JH to make block JJ.
    "d0" runs from "h0" to "i0".
    Sew on from where you stopped.
[ ] Seam 144: sew block HS to "i1" to make block JK.
    "i1" runs from "h1" to "n1".
[ ] Seam 145: sew block HT to "i2" to make block JL.
    "i2" runs from "h2" to "n2".
[ ] Seam 146: sew block HU to "i3" to make block JM.
    "i3" runs from "h3" to "n3".
[ ] Seam 147: sew block HV to "i4" to make block JN.
    "i4" runs from "h4" to "n4".
[ ] Seam 148: sew block HW to "i5" to make block JP.
    "i5" runs from "h5" to "n5".
[ ] Seam 149: sew block HX to "i6" to make block JQ.
    "i6" runs from "h6" to "n6".
[ ] Seam 150: sew block HY to "i7" to make block JR.
    "i7" runs from "h7" to "n7".
[ ] Seam 151: sew block HZ to "i8" to make block JS.
    "i8" runs from "h8" to "n8".
[ ] Seam 152: sew block JA to "i9" to make block JT.
    "i9" runs from "h9" to "n9".
[ ] Seam 153: sew block JB to "i10" to make block JU.
    "i10" runs from "h10" to "n10".
[ ] Seam 154: sew block JC to "i11" to make block JV.
    "i11" runs from "h11" to "n11".
[ ] Seam 155: sew block JD to "i12" to make block JW.
    "i12" runs from "h12" to "n12".
[ ] Seam 156: sew block JE to "i13" to make block JX.
    "i13" runs from "h13" to "n13".
[ ] Seam 157: sew block JF to "i14" to make block JY.
    "i14" runs from "h14" to "n14".
[ ] Seam 158: sew block JG to "i15" to make block JZ.
    "i15" runs from "h15" to "n15".

Sitting 12
[ ] FINISH partial seam 8: close it in block JK to make block KA.
    "d1" runs from "h1" to "i1".
    Sew on from where you stopped.
[ ] FINISH partial seam 14: close it in block JL to make block KB.
    "d2" runs from "h2" to "i2".
    Sew on from where you stopped.
[ ] FINISH partial seam 20: close it in block JM to make block KC.
    "d3" runs from "h3" to "i3".
    Sew on from where you stopped.
[ ] FINISH partial seam 26: close it in block JN to make block KD.
    "d4" runs from "h4" to "i4".
    Sew on from where you stopped.
[ ] FINISH partial seam 32: close it in block JP to make block KE.
    "d5" runs from "h5" to "i5".
    Sew on from where you stopped.
[ ] FINISH partial seam 38: close it in block JQ to make block KF.
    "d6" runs from "h6" to "i6".
    Sew on from where you stopped.
[ ] FINISH partial seam 44: close it in block JR to make block KG.
    "d7" runs from "h7" to "i7".
    Sew on from where you stopped.
[ ] FINISH partial seam 50: close it in block JS to make block KH.
    "d8" runs from "h8" to "i8".
    Sew on from where you stopped.
[ ] FINISH partial seam 56: close it in block JT to make block KJ.
    "d9" runs from "h9" to "i9".
    Sew on from where you stopped.
[ ] FINISH partial seam 62: close it in block JU to make block KK.
    "d10" runs from "h10" to "i10".
    Sew on from where you stopped.
[ ] FINISH partial seam 68: close it in block JV to make block KL.
    "d11" runs from "h11" to "i11".
    Sew on from where you stopped.
[ ] FINISH partial seam 74: close it in block JW to make block KM.
    "d12" runs from "h12" to "i12".
    Sew on from where you stopped.
[ ] FINISH partial seam 80: close it in block JX to make block KN.
    "d13" runs from "h13" to "i13".
    Sew on from where you stopped.
[ ] FINISH partial seam 86: close it in block JY to make block KP.
    "d14" runs from "h14" to "i14".
    Sew on from where you stopped.
[ ] FINISH partial seam 92: close it in block JZ to make block KQ.
    "d15" runs from "h15" to "i15".
    Sew on from where you stopped.

Sitting 13
[ ] Seam 5: sew block JJ to block KA to make block KR.
    "sash 1" runs from "m0" to "i0".
[ ] Seam 17: sew block KB to block KC to make block KS.
    "sash 3" runs from "m2" to "i2".
[ ] Seam 29: sew block KD to block KE to make block KT.
    "sash 5" runs from "m4" to "i4".
[ ] Seam 41: sew block KF to block KG to make block KU.
    "sash 7" runs from "m6" to "i6".
[ ] Seam 53: sew block KH to block KJ to make block KV.
    "sash 9" runs from "m8" to "i8".
[ ] Seam 65: sew block KK to block KL to make block KW.
    "sash 11" runs from "m10" to "i10".
[ ] Seam 77: sew block KM to block KN to make block KX.
    "sash 13" runs from "m12" to "i12".
[ ] Seam 89: sew block KP to block KQ to make block KY.
    "sash 15" runs from "m14" to "i14".

Sitting 14
[ ] Seam 11: sew block KR to block KS to make block KZ.
    "sash 2" runs from "m1" to "i1".
[ ] Seam 35: sew block KT to block KU to make block LA.
    "sash 6" runs from "m5" to "i5".
[ ] Seam 59: sew block KV to block KW to make block LB.
    "sash 10" runs from "m9" to "i9".
[ ] Seam 83: sew block KX to block KY to make block LC.
    "sash 14" runs from "m13" to "i13".

Sitting 15
[ ] Seam 23: sew block KZ to block LA to make block LD.
    "sash 4" runs from "m3" to "i3".
[ ] Seam 71: sew block LB to block LC to make block LE.
    "sash 12" runs from "m11" to "i11".

Sitting 16
[ ] Seam 47: sew block LD to block LE to make the quilt top, LF.
    "sash 8" runs from "m7" to "i7".
