My quilt
104 patches, 103 seams (16 partial), 16 sittings.
Where two seams cross, one is sewn as shorter seams, such as 1.1 and 1.2.

Sitting 1
[ ] Seam 1.2: sew "e" to "g" to make strip C.
[ ] Seam 83.1: sew "c 1" to "d" to make strip H.
[ ] Seam 83.2: sew "f" to "c 2" to make strip J.

Sitting 2
[ ] Seam 1.1: sew strip H to strip J to make block K.
    Match "c 1" with "f", and "d" with "c 2".

Sitting 3
[ ] Seam 66: sew "a" to block K to make block L.
    "a" runs from "c 1" to "f".

Sitting 4
[ ] Seam 100: sew block L to "b" to make block M.
    "b" runs from "a" to "d".

Sitting 5
[ ] Seam 101: sew block M to strip C to make block N.
    Match "b" with "e", and "f" with "g".

Sitting 6
[ ] Seam 2: sew block N to "sash 1" to make block P.
    "sash 1" runs from "a" to "g".

Sitting 7
[ ] START partial seam 4: sew "red 1" to "gold 1", part way, to make block Q.
    Line up "red 1" with "gold 1" at the end away from "tan 1".
    Sew from there, and stop halfway along the shorter patch.
[ ] START partial seam 8: sew "red 2" to "gold 2", part way, to make block R.
    Line up "red 2" with "gold 2" at the end away from "tan 2".
    Sew from there, and stop halfway along the shorter patch.
[ ] START partial seam 12: sew "red 3" to "gold 3", part way, to make block S.
    Line up "red 3" with "gold 3" at the end away from "tan 3".
    Sew from there, and stop halfway along the shorter patch.
[ ] START partial seam 16: sew "red 4" to "gold 4", part way, to make block T.
    Line up "red 4" with "gold 4" at the end away from "tan 4".
    Sew from there, and stop halfway along the shorter patch.
[ ] START partial seam 20: sew "red 5" to "gold 5", part way, to make block U.
    Line up "red 5" with "gold 5" at the end away from "tan 5".
    Sew from there, and stop halfway along the shorter patch.
[ ] START partial seam 24: sew "red 6" to "gold 6", part way, to make block V.
    Line up "red 6" with "gold 6" at the end away from "tan 6".
    Sew from there, and stop halfway along the shorter patch.
[ ] START partial seam 28: sew "red 7" to "gold 7", part way, to make block W.
    Line up "red 7" with "gold 7" at the end away from "tan 7".
    Sew from there, and stop halfway along the shorter patch.
[ ] START partial seam 32: sew "red 8" to "gold 8", part way, to make block X.
    Line up "red 8" with "gold 8" at the end away from "tan 8".
    Sew from there, and stop halfway along the shorter patch.
[ ] START partial seam 36: sew "red 9" to "gold 9", part way, to make block Y.
    Line up "red 9" with "gold 9" at the end away from "tan 9".
    Sew from there, and stop halfway along the shorter patch.
[ ] START partial seam 40: sew "red 10" to "gold 10", part way, to make block Z.
    Line up "red 10" with "gold 10" at the end away from "tan 10".
    Sew from there, and stop halfway along the shorter patch.
[ ] START partial seam 44: sew "red 11" to "gold 11", part way, to make block AA.
    Line up "red 11" with "gold 11" at the end away from "tan 11".
    Sew from there, and stop halfway along the shorter patch.
[ ] START partial seam 48: sew "red 12" to "gold 12", part way, to make block AB.
    Line up "red 12" with "gold 12" at the end away from "tan 12".
    Sew from there, and stop halfway along the shorter patch.
[ ] START partial seam 52: sew "red 13" to "gold 13", part way, to make block AC.
    Line up "red 13" with "gold 13" at the end away from "tan 13".
    Sew from there, and stop halfway along the shorter patch.
[ ] START partial seam 56: sew "red 14" to "gold 14", part way, to make block AD.
    Line up "red 14" with "gold 14" at the end away from "tan 14".
    Sew from there, and stop halfway along the shorter patch.
[ ] START partial seam 60: sew "red 15" to "gold 15", part way, to make block AE.
    Line up "red 15" with "gold 15" at the end away from "tan 15".
    Sew from there, and stop halfway along the shorter patch.
[ ] START partial seam 64: sew "red 16" to "gold 16", part way, to make block AF.
    Line up "red 16" with "gold 16" at the end away from "tan 16".
    Sew from there, and stop halfway along the shorter patch.

Sitting 8
[ ] Seam 84: sew block Q to "blue 1" to make block AG.
    "blue 1" runs from "red 1" to "gold 1".
[ ] Seam 85: sew block R to "blue 2" to make block AH.
    "blue 2" runs from "red 2" to "gold 2".
[ ] Seam 86: sew block S to "blue 3" to make block AJ.
    "blue 3" runs from "red 3" to "gold 3".
[ ] Seam 87: sew block T to "blue 4" to make block AK.
    "blue 4" runs from "red 4" to "gold 4".
[ ] Seam 88: sew block U to "blue 5" to make block AL.
    "blue 5" runs from "red 5" to "gold 5".
[ ] Seam 89: sew block V to "blue 6" to make block AM.
    "blue 6" runs from "red 6" to "gold 6".
[ ] Seam 90: sew block W to "blue 7" to make block AN.
    "blue 7" runs from "red 7" to "gold 7".
[ ] Seam 91: sew block X to "blue 8" to make block AP.
    "blue 8" runs from "red 8" to "gold 8".
[ ] Seam 92: sew block Y to "blue 9" to make block AQ.
    "blue 9" runs from "red 9" to "gold 9".
[ ] Seam 93: sew block Z to "blue 10" to make block AR.
    "blue 10" runs from "red 10" to "gold 10".
[ ] Seam 94: sew block AA to "blue 11" to make block AS.
    "blue 11" runs from "red 11" to "gold 11".
[ ] Seam 95: sew block AB to "blue 12" to make block AT.
    "blue 12" runs from "red 12" to "gold 12".
[ ] Seam 96: sew block AC to "blue 13" to make block AU.
    "blue 13" runs from "red 13" to "gold 13".
[ ] Seam 97: sew block AD to "blue 14" to make block AV.
    "blue 14" runs from "red 14" to "gold 14".
[ ] Seam 98: sew block AE to "blue 15" to make block AW.
    "blue 15" runs from "red 15" to "gold 15".
[ ] Seam 99: sew block AF to "blue 16" to make block AX.
    "blue 16" runs from "red 16" to "gold 16".

Sitting 9
[ ] Seam 3: sew block P to block AG to make block AY.
    "sash 1" runs from "red 1" to "blue 1".
[ ] Seam 7: sew "sash 2" to block AH to make block AZ.
    "sash 2" runs from "red 2" to "blue 2".
[ ] Seam 11: sew "sash 3" to block AJ to make block BA.
    "sash 3" runs from "red 3" to "blue 3".
[ ] Seam 15: sew "sash 4" to block AK to make block BB.
    "sash 4" runs from "red 4" to "blue 4".
[ ] Seam 19: sew "sash 5" to block AL to make block BC.
    "sash 5" runs from "red 5" to "blue 5".
[ ] Seam 23: sew "sash 6" to block AM to make block BD.
    "sash 6" runs from "red 6" to "blue 6".
[ ] Seam 27: sew "sash 7" to block AN to make block BE.
    "sash 7" runs from "red 7" to "blue 7".
[ ] Seam 31: sew "sash 8" to block AP to make block BF.
    "sash 8" runs from "red 8" to "blue 8".
[ ] Seam 35: sew "sash 9" to block AQ to make block BG.
    "sash 9" runs from "red 9" to "blue 9".
[ ] Seam 39: sew "sash 10" to block AR to make block BH.
    "sash 10" runs from "red 10" to "blue 10".
[ ] Seam 43: sew "sash 11" to block AS to make block BJ.
    "sash 11" runs from "red 11" to "blue 11".
[ ] Seam 47: sew "sash 12" to block AT to make block BK.
    "sash 12" runs from "red 12" to "blue 12".
[ ] Seam 51: sew "sash 13" to block AU to make block BL.
    "sash 13" runs from "red 13" to "blue 13".
[ ] Seam 55: sew "sash 14" to block AV to make block BM.
    "sash 14" runs from "red 14" to "blue 14".
[ ] Seam 59: sew "sash 15" to block AW to make block BN.
    "sash 15" runs from "red 15" to "blue 15".
[ ] Seam 63: sew "sash 16" to block AX to make block BP.
    "sash 16" runs from "red 16" to "blue 16".

Sitting 10
[ ] Seam 5: sew block AY to "green 1" to make block BQ.
    "green 1" runs from "gold 1" to "blue 1".
[ ] Seam 9: sew block AZ to "green 2" to make block BR.
    "green 2" runs from "gold 2" to "blue 2".
[ ] Seam 13: sew block BA to "green 3" to make block BS.
    "green 3" runs from "gold 3" to "blue 3".
[ ] Seam 17: sew block BB to "green 4" to make block BT.
    "green 4" runs from "gold 4" to "blue 4".
[ ] Seam 21: sew block BC to "green 5" to make block BU.
    "green 5" runs from "gold 5" to "blue 5".
[ ] Seam 25: sew block BD to "green 6" to make block BV.
    "green 6" runs from "gold 6" to "blue 6".
[ ] Seam 29: sew block BE to "green 7" to make block BW.
    "green 7" runs from "gold 7" to "blue 7".
[ ] Seam 33: sew block BF to "green 8" to make block BX.
    "green 8" runs from "gold 8" to "blue 8".
[ ] Seam 37: sew block BG to "green 9" to make block BY.
    "green 9" runs from "gold 9" to "blue 9".
[ ] Seam 41: sew block BH to "green 10" to make block BZ.
    "green 10" runs from "gold 10" to "blue 10".
[ ] Seam 45: sew block BJ to "green 11" to make block CA.
    "green 11" runs from "gold 11" to "blue 11".
[ ] Seam 49: sew block BK to "green 12" to make block CB.
    "green 12" runs from "gold 12" to "blue 12".
[ ] Seam 53: sew block BL to "green 13" to make block CC.
    "green 13" runs from "gold 13" to "blue 13".
[ ] Seam 57: sew block BM to "green 14" to make block CD.
    "green 14" runs from "gold 14" to "blue 14".
[ ] Seam 61: sew block BN to "green 15" to make block CE.
    "green 15" runs from "gold 15" to "blue 15".
[ ] Seam 65: sew block BP to "green 16" to make block CF.
    "green 16" runs from "gold 16" to "blue 16".

Sitting 11
[ ] Seam 67: sew "tan 1" to block BQ to make block CG.
    "tan 1" runs from "gold 1" to "green 1".
[ ] Seam 68: sew "tan 2" to block BR to make block CH.
    "tan 2" runs from "gold 2" to "green 2".
[ ] Seam 69: sew "tan 3" to block BS to make block CJ.
    "tan 3" runs from "gold 3" to "green 3".
[ ] Seam 70: sew "tan 4" to block BT to make block CK.
    "tan 4" runs from "gold 4" to "green 4".
[ ] Seam 71: sew "tan 5" to block BU to make block CL.
    "tan 5" runs from "gold 5" to "green 5".
[ ] Seam 72: sew "tan 6" to block BV to make block CM.
    "tan 6" runs from "gold 6" to "green 6".
[ ] Seam 73: sew "tan 7" to block BW to make block CN.
    "tan 7" runs from "gold 7" to "green 7".
[ ] Seam 74: sew "tan 8" to block BX to make block CP.
    "tan 8" runs from "gold 8" to "green 8".
[ ] Seam 75: sew "tan 9" to block BY to make block CQ.
    "tan 9" runs from "gold 9" to "green 9".
[ ] Seam 76: sew "tan 10" to block BZ to make block CR.
    "tan 10" runs from "gold 10" to "green 10".
[ ] Seam 77: sew "tan 11" to block CA to make block CS.
    "tan 11" runs from "gold 11" to "green 11".
[ ] Seam 78: sew "tan 12" to block CB to make block CT.
    "tan 12" runs from "gold 12" to "green 12".
[ ] Seam 79: sew "tan 13" to block CC to make block CU.
    "tan 13" runs from "gold 13" to "green 13".
[ ] Seam 80: sew "tan 14" to block CD to make block CV.
    "tan 14" runs from "gold 14" to "green 14".
[ ] Seam 81: sew "tan 15" to block CE to make block CW.
    "tan 15" runs from "gold 15" to "green 15".
[ ] Seam 82: sew "tan 16" to block CF to make block CX.
    "tan 16" runs from "gold 16" to "green 16".

Sitting 12
[ ] FINISH partial seam 4: close it in block CG to make block CY.
    "red 1" runs from "tan 1" to "gold 1".
    Sew on from where you stopped.
[ ] FINISH partial seam 8: close it in block CH to make block CZ.
    "red 2" runs from "tan 2" to "gold 2".
    Sew on from where you stopped.
[ ] FINISH partial seam 12: close it in block CJ to make block DA.
    "red 3" runs from "tan 3" to "gold 3".
    Sew on from where you stopped.
[ ] FINISH partial seam 16: close it in block CK to make block DB.
    "red 4" runs from "tan 4" to "gold 4".
    Sew on from where you stopped.
[ ] FINISH partial seam 20: close it in block CL to make block DC.
    "red 5" runs from "tan 5" to "gold 5".
    Sew on from where you stopped.
[ ] FINISH partial seam 24: close it in block CM to make block DD.
    "red 6" runs from "tan 6" to "gold 6".
    Sew on from where you stopped.
[ ] FINISH partial seam 28: close it in block CN to make block DE.
    "red 7" runs from "tan 7" to "gold 7".
    Sew on from where you stopped.
[ ] FINISH partial seam 32: close it in block CP to make block DF.
    "red 8" runs from "tan 8" to "gold 8".
    Sew on from where you stopped.
[ ] FINISH partial seam 36: close it in block CQ to make block DG.
    "red 9" runs from "tan 9" to "gold 9".
    Sew on from where you stopped.
[ ] FINISH partial seam 40: close it in block CR to make block DH.
    "red 10" runs from "tan 10" to "gold 10".
    Sew on from where you stopped.
[ ] FINISH partial seam 44: close it in block CS to make block DJ.
    "red 11" runs from "tan 11" to "gold 11".
    Sew on from where you stopped.
[ ] FINISH partial seam 48: close it in block CT to make block DK.
    "red 12" runs from "tan 12" to "gold 12".
    Sew on from where you stopped.
[ ] FINISH partial seam 52: close it in block CU to make block DL.
    "red 13" runs from "tan 13" to "gold 13".
    Sew on from where you stopped.
[ ] FINISH partial seam 56: close it in block CV to make block DM.
    "red 14" runs from "tan 14" to "gold 14".
    Sew on from where you stopped.
[ ] FINISH partial seam 60: close it in block CW to make block DN.
    "red 15" runs from "tan 15" to "gold 15".
    Sew on from where you stopped.
[ ] FINISH partial seam 64: close it in block CX to make block DP.
    "red 16" runs from "tan 16" to "gold 16".
    Sew on from where you stopped.

Sitting 13
[ ] Seam 6: sew block CY to block CZ to make block DQ.
    "sash 2" runs from "tan 1" to "green 1".
[ ] Seam 14: sew block DA to block DB to make block DR.
    "sash 4" runs from "tan 3" to "green 3".
[ ] Seam 22: sew block DC to block DD to make block DS.
    "sash 6" runs from "tan 5" to "green 5".
[ ] Seam 30: sew block DE to block DF to make block DT.
    "sash 8" runs from "tan 7" to "green 7".
[ ] Seam 38: sew block DG to block DH to make block DU.
    "sash 10" runs from "tan 9" to "green 9".
[ ] Seam 46: sew block DJ to block DK to make block DV.
    "sash 12" runs from "tan 11" to "green 11".
[ ] Seam 54: sew block DL to block DM to make block DW.
    "sash 14" runs from "tan 13" to "green 13".
[ ] Seam 62: sew block DN to block DP to make block DX.
    "sash 16" runs from "tan 15" to "green 15".

Sitting 14
[ ] Seam 10: sew block DQ to block DR to make block DY.
    "sash 3" runs from "tan 2" to "green 2".
[ ] Seam 26: sew block DS to block DT to make block DZ.
    "sash 7" runs from "tan 6" to "green 6".
[ ] Seam 42: sew block DU to block DV to make block EA.
    "sash 11" runs from "tan 10" to "green 10".
[ ] Seam 58: sew block DW to block DX to make block EB.
    "sash 15" runs from "tan 14" to "green 14".

Sitting 15
[ ] Seam 18: sew block DY to block DZ to make block EC.
    "sash 5" runs from "tan 4" to "green 4".
[ ] Seam 50: sew block EA to block EB to make block ED.
    "sash 13" runs from "tan 12" to "green 12".

Sitting 16
[ ] Seam 34: sew block EC to block ED to make the quilt top, EE.
    "sash 9" runs from "tan 8" to "green 8".
