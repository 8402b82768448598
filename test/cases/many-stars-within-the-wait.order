My quilt
150 patches, 149 seams (14 partial), 17 sittings.
Where two seams cross, one is sewn as shorter seams, such as 82.1 and 82.2.

Sitting 1
[ ] Seam 81: sew "b 1" to "c 1" to make strip A.
[ ] Seam 82.1: sew "d 2" to "a 3" to make strip B.
[ ] Seam 82.2: sew "b 4" to "c 4" to make strip C.
[ ] Seam 83.1: sew "d 5" to "a 6" to make strip D.
[ ] Seam 83.2: sew "b 7" to "c 7" to make strip E.
[ ] Seam 84.1: sew "d 8" to "a 9" to make strip F.
[ ] Seam 84.2: sew "b 10" to "c 10" to make strip G.
[ ] Seam 85.1: sew "d 11" to "a 12" to make strip H.
[ ] Seam 85.2: sew "b 13" to "c 13" to make strip J.
[ ] Seam 86.1: sew "d 14" to "a 15" to make strip K.
[ ] Seam 86.2: sew "b 16" to "c 16" to make strip L.
[ ] Seam 101.1: sew "d 1" to "a 2" to make strip M.
[ ] Seam 101.2: sew "b 3" to "c 3" to make strip N.
[ ] Seam 102.1: sew "d 4" to "a 5" to make strip P.
[ ] Seam 102.2: sew "b 6" to "c 6" to make strip Q.
[ ] Seam 103.1: sew "d 7" to "a 8" to make strip R.
[ ] Seam 103.2: sew "b 9" to "c 9" to make strip S.
[ ] Seam 104.1: sew "d 10" to "a 11" to make strip T.
[ ] Seam 104.2: sew "b 12" to "c 12" to make strip U.
[ ] Seam 105.1: sew "d 13" to "a 14" to make strip V.
[ ] Seam 105.2: sew "b 15" to "c 15" to make strip W.
[ ] Seam 106: sew "d 16" to "a 17" to make strip X.

Sitting 2
[ ] Seam 107: sew "a 1" to strip A to make strip Y.
    "a 1" meets "b 1".
[ ] Seam 109: sew strip M to "b 2" to make strip Z.
    "a 2" meets "b 2".
[ ] Seam 110: sew "c 2" to strip B to make strip AA.
    "c 2" meets "d 2".
[ ] Seam 112: sew strip N to "d 3" to make strip AB.
    "c 3" meets "d 3".
[ ] Seam 113: sew "a 4" to strip C to make strip AC.
    "a 4" meets "b 4".
[ ] Seam 115: sew strip P to "b 5" to make strip AD.
    "a 5" meets "b 5".
[ ] Seam 116: sew "c 5" to strip D to make strip AE.
    "c 5" meets "d 5".
[ ] Seam 118: sew strip Q to "d 6" to make strip AF.
    "c 6" meets "d 6".
[ ] Seam 119: sew "a 7" to strip E to make strip AG.
    "a 7" meets "b 7".
[ ] Seam 121: sew strip R to "b 8" to make strip AH.
    "a 8" meets "b 8".
[ ] Seam 122: sew "c 8" to strip F to make strip AJ.
    "c 8" meets "d 8".
[ ] Seam 124: sew strip S to "d 9" to make strip AK.
    "c 9" meets "d 9".
[ ] Seam 125: sew "a 10" to strip G to make strip AL.
    "a 10" meets "b 10".
[ ] Seam 127: sew strip T to "b 11" to make strip AM.
    "a 11" meets "b 11".
[ ] Seam 128: sew "c 11" to strip H to make strip AN.
    "c 11" meets "d 11".
[ ] Seam 130: sew strip U to "d 12" to make strip AP.
    "c 12" meets "d 12".
[ ] Seam 131: sew "a 13" to strip J to make strip AQ.
    "a 13" meets "b 13".
[ ] Seam 133: sew strip V to "b 14" to make strip AR.
    "a 14" meets "b 14".
[ ] Seam 134: sew "c 14" to strip K to make strip AS.
    "c 14" meets "d 14".
[ ] Seam 136: sew strip W to "d 15" to make strip AT.
    "c 15" meets "d 15".
[ ] Seam 137: sew "a 16" to strip L to make strip AU.
    "a 16" meets "b 16".
[ ] Seam 139: sew strip X to "b 17" to make strip AV.
    "a 17" meets "b 17".

Sitting 3
[ ] Seam 108: sew strip Y to strip Z to make strip AW.
    "c 1" meets "d 1".
[ ] Seam 111: sew strip AA to strip AB to make strip AX.
    "a 3" meets "b 3".
[ ] Seam 114: sew strip AC to strip AD to make strip AY.
    "c 4" meets "d 4".
[ ] Seam 117: sew strip AE to strip AF to make strip AZ.
    "a 6" meets "b 6".
[ ] Seam 120: sew strip AG to strip AH to make strip BA.
    "c 7" meets "d 7".
[ ] Seam 123: sew strip AJ to strip AK to make strip BB.
    "a 9" meets "b 9".
[ ] Seam 126: sew strip AL to strip AM to make strip BC.
    "c 10" meets "d 10".
[ ] Seam 129: sew strip AN to strip AP to make strip BD.
    "a 12" meets "b 12".
[ ] Seam 132: sew strip AQ to strip AR to make strip BE.
    "c 13" meets "d 13".
[ ] Seam 135: sew strip AS to strip AT to make strip BF.
    "a 15" meets "b 15".
[ ] Seam 138: sew strip AU to strip AV to make strip BG.
    "c 16" meets "d 16".

Sitting 4
[ ] Seam 56: sew "sash 14" to strip AW to make block BH.
    "sash 14" runs from "b 1" to "b 2".
[ ] Seam 58: sew strip AX to strip AY to make block BJ.
    Match "d 2" with "b 4", and "d 3" with "b 5".
[ ] Seam 60: sew strip AZ to strip BA to make block BK.
    Match "d 5" with "b 7", and "d 6" with "b 8".
[ ] Seam 62: sew strip BB to strip BC to make block BL.
    Match "d 8" with "b 10", and "d 9" with "b 11".
[ ] Seam 64: sew strip BD to strip BE to make block BM.
    Match "d 11" with "b 13", and "d 12" with "b 14".
[ ] Seam 66: sew strip BF to strip BG to make block BN.
    Match "d 14" with "b 16", and "d 15" with "b 17".

Sitting 5
[ ] Seam 57: sew block BH to block BJ to make block BP.
    Match "a 1" with "c 2", and "a 2" with "c 3".
[ ] Seam 61: sew block BK to block BL to make block BQ.
    Match "a 7" with "c 8", and "a 8" with "c 9".
[ ] Seam 65: sew block BM to block BN to make block BR.
    Match "a 13" with "c 14", and "a 14" with "c 15".

Sitting 6
[ ] Seam 59: sew block BP to block BQ to make block BS.
    Match "a 4" with "c 5", and "a 5" with "c 6".

Sitting 7
[ ] Seam 63: sew block BS to block BR to make block BT.
    Match "a 10" with "c 11", and "a 11" with "c 12".

Sitting 8
[ ] START partial seam 1: sew "red 1" to "gold 1", part way, to make block BU.
    Line up "red 1" with "gold 1" at the end away from "tan 1".
    Sew from there, and stop halfway along the shorter patch.
[ ] START partial seam 5: sew "red 2" to "gold 2", part way, to make block BV.
    Line up "red 2" with "gold 2" at the end away from "tan 2".
    Sew from there, and stop halfway along the shorter patch.
[ ] START partial seam 9: sew "red 3" to "gold 3", part way, to make block BW.
    Line up "red 3" with "gold 3" at the end away from "tan 3".
    Sew from there, and stop halfway along the shorter patch.
[ ] START partial seam 13: sew "red 4" to "gold 4", part way, to make block BX.
    Line up "red 4" with "gold 4" at the end away from "tan 4".
    Sew from there, and stop halfway along the shorter patch.
[ ] START partial seam 17: sew "red 5" to "gold 5", part way, to make block BY.
    Line up "red 5" with "gold 5" at the end away from "tan 5".
    Sew from there, and stop halfway along the shorter patch.
[ ] START partial seam 21: sew "red 6" to "gold 6", part way, to make block BZ.
    Line up "red 6" with "gold 6" at the end away from "tan 6".
    Sew from there, and stop halfway along the shorter patch.
[ ] START partial seam 25: sew "red 7" to "gold 7", part way, to make block CA.
    Line up "red 7" with "gold 7" at the end away from "tan 7".
    Sew from there, and stop halfway along the shorter patch.
[ ] START partial seam 29: sew "red 8" to "gold 8", part way, to make block CB.
    Line up "red 8" with "gold 8" at the end away from "tan 8".
    Sew from there, and stop halfway along the shorter patch.
[ ] START partial seam 33: sew "red 9" to "gold 9", part way, to make block CC.
    Line up "red 9" with "gold 9" at the end away from "tan 9".
    Sew from there, and stop halfway along the shorter patch.
[ ] START partial seam 37: sew "red 10" to "gold 10", part way, to make block CD.
    Line up "red 10" with "gold 10" at the end away from "tan 10".
    Sew from there, and stop halfway along the shorter patch.
[ ] START partial seam 41: sew "red 11" to "gold 11", part way, to make block CE.
    Line up "red 11" with "gold 11" at the end away from "tan 11".
    Sew from there, and stop halfway along the shorter patch.
[ ] START partial seam 45: sew "red 12" to "gold 12", part way, to make block CF.
    Line up "red 12" with "gold 12" at the end away from "tan 12".
    Sew from there, and stop halfway along the shorter patch.
[ ] START partial seam 49: sew "red 13" to "gold 13", part way, to make block CG.
    Line up "red 13" with "gold 13" at the end away from "tan 13".
    Sew from there, and stop halfway along the shorter patch.
[ ] START partial seam 53: sew "red 14" to "gold 14", part way, to make block CH.
    Line up "red 14" with "gold 14" at the end away from "tan 14".
    Sew from there, and stop halfway along the shorter patch.

Sitting 9
[ ] Seam 87: sew block BU to "blue 1" to make block CJ.
    "blue 1" runs from "red 1" to "gold 1".
[ ] Seam 88: sew block BV to "blue 2" to make block CK.
    "blue 2" runs from "red 2" to "gold 2".
[ ] Seam 89: sew block BW to "blue 3" to make block CL.
    "blue 3" runs from "red 3" to "gold 3".
[ ] Seam 90: sew block BX to "blue 4" to make block CM.
    "blue 4" runs from "red 4" to "gold 4".
[ ] Seam 91: sew block BY to "blue 5" to make block CN.
    "blue 5" runs from "red 5" to "gold 5".
[ ] Seam 92: sew block BZ to "blue 6" to make block CP.
    "blue 6" runs from "red 6" to "gold 6".
[ ] Seam 93: sew block CA to "blue 7" to make block CQ.
    "blue 7" runs from "red 7" to "gold 7".
[ ] Seam 94: sew block CB to "blue 8" to make block CR.
    "blue 8" runs from "red 8" to "gold 8".
[ ] Seam 95: sew block CC to "blue 9" to make block CS.
    "blue 9" runs from "red 9" to "gold 9".
[ ] Seam 96: sew block CD to "blue 10" to make block CT.
    "blue 10" runs from "red 10" to "gold 10".
[ ] Seam 97: sew block CE to "blue 11" to make block CU.
    "blue 11" runs from "red 11" to "gold 11".
[ ] Seam 98: sew block CF to "blue 12" to make block CV.
    "blue 12" runs from "red 12" to "gold 12".
[ ] Seam 99: sew block CG to "blue 13" to make block CW.
    "blue 13" runs from "red 13" to "gold 13".
[ ] Seam 100: sew block CH to "blue 14" to make block CX.
    "blue 14" runs from "red 14" to "gold 14".

Sitting 10
[ ] Seam 2: sew block CJ to "green 1" to make block CY.
    "green 1" runs from "gold 1" to "blue 1".
[ ] Seam 4: sew "sash 1" to block CK to make block CZ.
    "sash 1" runs from "red 2" to "blue 2".
[ ] Seam 8: sew "sash 2" to block CL to make block DA.
    "sash 2" runs from "red 3" to "blue 3".
[ ] Seam 12: sew "sash 3" to block CM to make block DB.
    "sash 3" runs from "red 4" to "blue 4".
[ ] Seam 16: sew "sash 4" to block CN to make block DC.
    "sash 4" runs from "red 5" to "blue 5".
[ ] Seam 20: sew "sash 5" to block CP to make block DD.
    "sash 5" runs from "red 6" to "blue 6".
[ ] Seam 24: sew "sash 6" to block CQ to make block DE.
    "sash 6" runs from "red 7" to "blue 7".
[ ] Seam 28: sew "sash 7" to block CR to make block DF.
    "sash 7" runs from "red 8" to "blue 8".
[ ] Seam 32: sew "sash 8" to block CS to make block DG.
    "sash 8" runs from "red 9" to "blue 9".
[ ] Seam 36: sew "sash 9" to block CT to make block DH.
    "sash 9" runs from "red 10" to "blue 10".
[ ] Seam 40: sew "sash 10" to block CU to make block DJ.
    "sash 10" runs from "red 11" to "blue 11".
[ ] Seam 44: sew "sash 11" to block CV to make block DK.
    "sash 11" runs from "red 12" to "blue 12".
[ ] Seam 48: sew "sash 12" to block CW to make block DL.
    "sash 12" runs from "red 13" to "blue 13".
[ ] Seam 52: sew "sash 13" to block CX to make block DM.
    "sash 13" runs from "red 14" to "blue 14".

Sitting 11
[ ] Seam 6: sew block CZ to "green 2" to make block DN.
    "green 2" runs from "gold 2" to "blue 2".
[ ] Seam 10: sew block DA to "green 3" to make block DP.
    "green 3" runs from "gold 3" to "blue 3".
[ ] Seam 14: sew block DB to "green 4" to make block DQ.
    "green 4" runs from "gold 4" to "blue 4".
[ ] Seam 18: sew block DC to "green 5" to make block DR.
    "green 5" runs from "gold 5" to "blue 5".
[ ] Seam 22: sew block DD to "green 6" to make block DS.
    "green 6" runs from "gold 6" to "blue 6".
[ ] Seam 26: sew block DE to "green 7" to make block DT.
    "green 7" runs from "gold 7" to "blue 7".
[ ] Seam 30: sew block DF to "green 8" to make block DU.
    "green 8" runs from "gold 8" to "blue 8".
[ ] Seam 34: sew block DG to "green 9" to make block DV.
    "green 9" runs from "gold 9" to "blue 9".
[ ] Seam 38: sew block DH to "green 10" to make block DW.
    "green 10" runs from "gold 10" to "blue 10".
[ ] Seam 42: sew block DJ to "green 11" to make block DX.
    "green 11" runs from "gold 11" to "blue 11".
[ ] Seam 46: sew block DK to "green 12" to make block DY.
    "green 12" runs from "gold 12" to "blue 12".
[ ] Seam 50: sew block DL to "green 13" to make block DZ.
    "green 13" runs from "gold 13" to "blue 13".
[ ] Seam 54: sew block DM to "green 14" to make block EA.
    "green 14" runs from "gold 14" to "blue 14".
[ ] Seam 67: sew "tan 1" to block CY to make block EB.
    "tan 1" runs from "gold 1" to "green 1".

Sitting 12
[ ] FINISH partial seam 1: close it in block EB to make block EC.
    "red 1" runs from "tan 1" to "gold 1".
    Sew on from where you stopped.
[ ] Seam 68: sew "tan 2" to block DN to make block ED.
    "tan 2" runs from "gold 2" to "green 2".
[ ] Seam 69: sew "tan 3" to block DP to make block EE.
    "tan 3" runs from "gold 3" to "green 3".
[ ] Seam 70: sew "tan 4" to block DQ to make block EF.
    "tan 4" runs from "gold 4" to "green 4".
[ ] Seam 71: sew "tan 5" to block DR to make block EG.
    "tan 5" runs from "gold 5" to "green 5".
[ ] Seam 72: sew "tan 6" to block DS to make block EH.
    "tan 6" runs from "gold 6" to "green 6".
[ ] Seam 73: sew "tan 7" to block DT to make block EJ.
    "tan 7" runs from "gold 7" to "green 7".
[ ] Seam 74: sew "tan 8" to block DU to make block EK.
    "tan 8" runs from "gold 8" to "green 8".
[ ] Seam 75: sew "tan 9" to block DV to make block EL.
    "tan 9" runs from "gold 9" to "green 9".
[ ] Seam 76: sew "tan 10" to block DW to make block EM.
    "tan 10" runs from "gold 10" to "green 10".
[ ] Seam 77: sew "tan 11" to block DX to make block EN.
    "tan 11" runs from "gold 11" to "green 11".
[ ] Seam 78: sew "tan 12" to block DY to make block EP.
    "tan 12" runs from "gold 12" to "green 12".
[ ] Seam 79: sew "tan 13" to block DZ to make block EQ.
    "tan 13" runs from "gold 13" to "green 13".
[ ] Seam 80: sew "tan 14" to block EA to make block ER.
    "tan 14" runs from "gold 14" to "green 14".

Sitting 13
[ ] FINISH partial seam 5: close it in block ED to make block ES.
    "red 2" runs from "tan 2" to "gold 2".
    Sew on from where you stopped.
[ ] FINISH partial seam 9: close it in block EE to make block ET.
    "red 3" runs from "tan 3" to "gold 3".
    Sew on from where you stopped.
[ ] FINISH partial seam 13: close it in block EF to make block EU.
    "red 4" runs from "tan 4" to "gold 4".
    Sew on from where you stopped.
[ ] FINISH partial seam 17: close it in block EG to make block EV.
    "red 5" runs from "tan 5" to "gold 5".
    Sew on from where you stopped.
[ ] FINISH partial seam 21: close it in block EH to make block EW.
    "red 6" runs from "tan 6" to "gold 6".
    Sew on from where you stopped.
[ ] FINISH partial seam 25: close it in block EJ to make block EX.
    "red 7" runs from "tan 7" to "gold 7".
    Sew on from where you stopped.
[ ] FINISH partial seam 29: close it in block EK to make block EY.
    "red 8" runs from "tan 8" to "gold 8".
    Sew on from where you stopped.
[ ] FINISH partial seam 33: close it in block EL to make block EZ.
    "red 9" runs from "tan 9" to "gold 9".
    Sew on from where you stopped.
[ ] FINISH partial seam 37: close it in block EM to make block FA.
    "red 10" runs from "tan 10" to "gold 10".
    Sew on from where you stopped.
[ ] FINISH partial seam 41: close it in block EN to make block FB.
    "red 11" runs from "tan 11" to "gold 11".
    Sew on from where you stopped.
[ ] FINISH partial seam 45: close it in block EP to make block FC.
    "red 12" runs from "tan 12" to "gold 12".
    Sew on from where you stopped.
[ ] FINISH partial seam 49: close it in block EQ to make block FD.
    "red 13" runs from "tan 13" to "gold 13".
    Sew on from where you stopped.
[ ] FINISH partial seam 53: close it in block ER to make block FE.
    "red 14" runs from "tan 14" to "gold 14".
    Sew on from where you stopped.

Sitting 14
[ ] Seam 3: sew block EC to block ES to make block FF.
    "sash 1" runs from "tan 1" to "green 1".
[ ] Seam 11: sew block ET to block EU to make block FG.
    "sash 3" runs from "tan 3" to "green 3".
[ ] Seam 19: sew block EV to block EW to make block FH.
    "sash 5" runs from "tan 5" to "green 5".
[ ] Seam 27: sew block EX to block EY to make block FJ.
    "sash 7" runs from "tan 7" to "green 7".
[ ] Seam 35: sew block EZ to block FA to make block FK.
    "sash 9" runs from "tan 9" to "green 9".
[ ] Seam 43: sew block FB to block FC to make block FL.
    "sash 11" runs from "tan 11" to "green 11".
[ ] Seam 51: sew block FD to block FE to make block FM.
    "sash 13" runs from "tan 13" to "green 13".

Sitting 15
[ ] Seam 7: sew block FF to block FG to make block FN.
    "sash 2" runs from "tan 2" to "green 2".
[ ] Seam 23: sew block FH to block FJ to make block FP.
    "sash 6" runs from "tan 6" to "green 6".
[ ] Seam 39: sew block FK to block FL to make block FQ.
    "sash 10" runs from "tan 10" to "green 10".
[ ] Seam 55: sew block FM to block BT to make block FR.
    "sash 14" runs from "tan 14" to "green 14".

Sitting 16
[ ] Seam 15: sew block FN to block FP to make block FS.
    "sash 4" runs from "tan 4" to "green 4".
[ ] Seam 47: sew block FQ to block FR to make block FT.
    "sash 12" runs from "tan 12" to "green 12".

Sitting 17
[ ] Seam 31: sew block FS to block FT to make the quilt top, FU.
    "sash 8" runs from "tan 8" to "green 8".
