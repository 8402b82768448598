My quilt
91 patches, 90 seams (16 partial), 17 sittings.

Sitting 1
[ ] START partial seam 2: sew "f" to "a", part way, to make block H.
    Line up "f" with "a" at the end away from "c".
    Sew from there, and stop halfway along the shorter patch.
[ ] START partial seam 8: sew "red 1" to "gold 1", part way, to make block J.
    Line up "red 1" with "gold 1" at the end away from "tan 1".
    Sew from there, and stop halfway along the shorter patch.
[ ] START partial seam 12: sew "red 2" to "gold 2", part way, to make block K.
    Line up "red 2" with "gold 2" at the end away from "tan 2".
    Sew from there, and stop halfway along the shorter patch.
[ ] START partial seam 16: sew "red 3" to "gold 3", part way, to make block L.
    Line up "red 3" with "gold 3" at the end away from "tan 3".
    Sew from there, and stop halfway along the shorter patch.
[ ] START partial seam 20: sew "red 4" to "gold 4", part way, to make block M.
    Line up "red 4" with "gold 4" at the end away from "tan 4".
    Sew from there, and stop halfway along the shorter patch.
[ ] START partial seam 24: sew "red 5" to "gold 5", part way, to make block N.
    Line up "red 5" with "gold 5" at the end away from "tan 5".
    Sew from there, and stop halfway along the shorter patch.
[ ] START partial seam 28: sew "red 6" to "gold 6", part way, to make block P.
    Line up "red 6" with "gold 6" at the end away from "tan 6".
    Sew from there, and stop halfway along the shorter patch.
[ ] START partial seam 32: sew "red 7" to "gold 7", part way, to make block Q.
    Line up "red 7" with "gold 7" at the end away from "tan 7".
    Sew from there, and stop halfway along the shorter patch.
[ ] START partial seam 36: sew "red 8" to "gold 8", part way, to make block R.
    Line up "red 8" with "gold 8" at the end away from "tan 8".
    Sew from there, and stop halfway along the shorter patch.
[ ] START partial seam 40: sew "red 9" to "gold 9", part way, to make block S.
    Line up "red 9" with "gold 9" at the end away from "tan 9".
    Sew from there, and stop halfway along the shorter patch.
[ ] START partial seam 44: sew "red 10" to "gold 10", part way, to make block T.
    Line up "red 10" with "gold 10" at the end away from "tan 10".
    Sew from there, and stop halfway along the shorter patch.
[ ] START partial seam 48: sew "red 11" to "gold 11", part way, to make block U.
    Line up "red 11" with "gold 11" at the end away from "tan 11".
    Sew from there, and stop halfway along the shorter patch.
[ ] START partial seam 52: sew "red 12" to "gold 12", part way, to make block V.
    Line up "red 12" with "gold 12" at the end away from "tan 12".
    Sew from there, and stop halfway along the shorter patch.
[ ] START partial seam 56: sew "red 13" to "gold 13", part way, to make block W.
    Line up "red 13" with "gold 13" at the end away from "tan 13".
    Sew from there, and stop halfway along the shorter patch.
[ ] START partial seam 60: sew "red 14" to "gold 14", part way, to make block X.
    Line up "red 14" with "gold 14" at the end away from "tan 14".
    Sew from there, and stop halfway along the shorter patch.

Sitting 2
[ ] Seam 5: sew "g" to block H to make block Y.
    "g" runs from "a" to "f".
[ ] Seam 76: sew block J to "blue 1" to make block Z.
    "blue 1" runs from "red 1" to "gold 1".
[ ] Seam 77: sew block K to "blue 2" to make block AA.
    "blue 2" runs from "red 2" to "gold 2".
[ ] Seam 78: sew block L to "blue 3" to make block AB.
    "blue 3" runs from "red 3" to "gold 3".
[ ] Seam 79: sew block M to "blue 4" to make block AC.
    "blue 4" runs from "red 4" to "gold 4".
[ ] Seam 80: sew block N to "blue 5" to make block AD.
    "blue 5" runs from "red 5" to "gold 5".
[ ] Seam 81: sew block P to "blue 6" to make block AE.
    "blue 6" runs from "red 6" to "gold 6".
[ ] Seam 82: sew block Q to "blue 7" to make block AF.
    "blue 7" runs from "red 7" to "gold 7".
[ ] Seam 83: sew block R to "blue 8" to make block AG.
    "blue 8" runs from "red 8" to "gold 8".
[ ] Seam 84: sew block S to "blue 9" to make block AH.
    "blue 9" runs from "red 9" to "gold 9".
[ ] Seam 85: sew block T to "blue 10" to make block AJ.
    "blue 10" runs from "red 10" to "gold 10".
[ ] Seam 86: sew block U to "blue 11" to make block AK.
    "blue 11" runs from "red 11" to "gold 11".
[ ] Seam 87: sew block V to "blue 12" to make block AL.
    "blue 12" runs from "red 12" to "gold 12".
[ ] Seam 88: sew block W to "blue 13" to make block AM.
    "blue 13" runs from "red 13" to "gold 13".
[ ] Seam 89: sew block X to "blue 14" to make block AN.
    "blue 14" runs from "red 14" to "gold 14".

Sitting 3
[ ] Seam 9: sew block Z to "green 1" to make block AP.
    "green 1" runs from "gold 1" to "blue 1".
[ ] Seam 11: sew "sash 1" to block AA to make block AQ.
    "sash 1" runs from "red 2" to "blue 2".
[ ] Seam 15: sew "sash 2" to block AB to make block AR.
    "sash 2" runs from "red 3" to "blue 3".
[ ] Seam 19: sew "sash 3" to block AC to make block AS.
    "sash 3" runs from "red 4" to "blue 4".
[ ] Seam 23: sew "sash 4" to block AD to make block AT.
    "sash 4" runs from "red 5" to "blue 5".
[ ] Seam 27: sew "sash 5" to block AE to make block AU.
    "sash 5" runs from "red 6" to "blue 6".
[ ] Seam 31: sew "sash 6" to block AF to make block AV.
    "sash 6" runs from "red 7" to "blue 7".
[ ] Seam 35: sew "sash 7" to block AG to make block AW.
    "sash 7" runs from "red 8" to "blue 8".
[ ] Seam 39: sew "sash 8" to block AH to make block AX.
    "sash 8" runs from "red 9" to "blue 9".
[ ] Seam 43: sew "sash 9" to block AJ to make block AY.
    "sash 9" runs from "red 10" to "blue 10".
[ ] Seam 47: sew "sash 10" to block AK to make block AZ.
    "sash 10" runs from "red 11" to "blue 11".
[ ] Seam 51: sew "sash 11" to block AL to make block BA.
    "sash 11" runs from "red 12" to "blue 12".
[ ] Seam 55: sew "sash 12" to block AM to make block BB.
    "sash 12" runs from "red 13" to "blue 13".
[ ] Seam 59: sew "sash 13" to block AN to make block BC.
    "sash 13" runs from "red 14" to "blue 14".

Sitting 4
[ ] Seam 13: sew block AQ to "green 2" to make block BD.
    "green 2" runs from "gold 2" to "blue 2".
[ ] Seam 17: sew block AR to "green 3" to make block BE.
    "green 3" runs from "gold 3" to "blue 3".
[ ] Seam 21: sew block AS to "green 4" to make block BF.
    "green 4" runs from "gold 4" to "blue 4".
[ ] Seam 25: sew block AT to "green 5" to make block BG.
    "green 5" runs from "gold 5" to "blue 5".
[ ] Seam 29: sew block AU to "green 6" to make block BH.
    "green 6" runs from "gold 6" to "blue 6".
[ ] Seam 33: sew block AV to "green 7" to make block BJ.
    "green 7" runs from "gold 7" to "blue 7".
[ ] Seam 37: sew block AW to "green 8" to make block BK.
    "green 8" runs from "gold 8" to "blue 8".
[ ] Seam 41: sew block AX to "green 9" to make block BL.
    "green 9" runs from "gold 9" to "blue 9".
[ ] Seam 45: sew block AY to "green 10" to make block BM.
    "green 10" runs from "gold 10" to "blue 10".
[ ] Seam 49: sew block AZ to "green 11" to make block BN.
    "green 11" runs from "gold 11" to "blue 11".
[ ] Seam 53: sew block BA to "green 12" to make block BP.
    "green 12" runs from "gold 12" to "blue 12".
[ ] Seam 57: sew block BB to "green 13" to make block BQ.
    "green 13" runs from "gold 13" to "blue 13".
[ ] Seam 61: sew block BC to "green 14" to make block BR.
    "green 14" runs from "gold 14" to "blue 14".
[ ] Seam 62: sew "tan 1" to block AP to make block BS.
    "tan 1" runs from "gold 1" to "green 1".

Sitting 5
[ ] FINISH partial seam 8: close it in block BS to make block BT.
    "red 1" runs from "tan 1" to "gold 1".
    Sew on from where you stopped.
[ ] Seam 63: sew "tan 2" to block BD to make block BU.
    "tan 2" runs from "gold 2" to "green 2".
[ ] Seam 64: sew "tan 3" to block BE to make block BV.
    "tan 3" runs from "gold 3" to "green 3".
[ ] Seam 65: sew "tan 4" to block BF to make block BW.
    "tan 4" runs from "gold 4" to "green 4".
[ ] Seam 66: sew "tan 5" to block BG to make block BX.
    "tan 5" runs from "gold 5" to "green 5".
[ ] Seam 67: sew "tan 6" to block BH to make block BY.
    "tan 6" runs from "gold 6" to "green 6".
[ ] Seam 68: sew "tan 7" to block BJ to make block BZ.
    "tan 7" runs from "gold 7" to "green 7".
[ ] Seam 69: sew "tan 8" to block BK to make block CA.
    "tan 8" runs from "gold 8" to "green 8".
[ ] Seam 70: sew "tan 9" to block BL to make block CB.
    "tan 9" runs from "gold 9" to "green 9".
[ ] Seam 71: sew "tan 10" to block BM to make block CC.
    "tan 10" runs from "gold 10" to "green 10".
[ ] Seam 72: sew "tan 11" to block BN to make block CD.
    "tan 11" runs from "gold 11" to "green 11".
[ ] Seam 73: sew "tan 12" to block BP to make block CE.
    "tan 12" runs from "gold 12" to "green 12".
[ ] Seam 74: sew "tan 13" to block BQ to make block CF.
    "tan 13" runs from "gold 13" to "green 13".
[ ] Seam 75: sew "tan 14" to block BR to make block CG.
    "tan 14" runs from "gold 14" to "green 14".

Sitting 6
[ ] FINISH partial seam 12: close it in block BU to make block CH.
    "red 2" runs from "tan 2" to "gold 2".
    Sew on from where you stopped.
[ ] FINISH partial seam 16: close it in block BV to make block CJ.
    "red 3" runs from "tan 3" to "gold 3".
    Sew on from where you stopped.
[ ] FINISH partial seam 20: close it in block BW to make block CK.
    "red 4" runs from "tan 4" to "gold 4".
    Sew on from where you stopped.
[ ] FINISH partial seam 24: close it in block BX to make block CL.
    "red 5" runs from "tan 5" to "gold 5".
    Sew on from where you stopped.
[ ] FINISH partial seam 28: close it in block BY to make block CM.
    "red 6" runs from "tan 6" to "gold 6".
    Sew on from where you stopped.
[ ] FINISH partial seam 32: close it in block BZ to make block CN.
    "red 7" runs from "tan 7" to "gold 7".
    Sew on from where you stopped.
[ ] FINISH partial seam 36: close it in block CA to make block CP.
    "red 8" runs from "tan 8" to "gold 8".
    Sew on from where you stopped.
[ ] FINISH partial seam 40: close it in block CB to make block CQ.
    "red 9" runs from "tan 9" to "gold 9".
    Sew on from where you stopped.
[ ] FINISH partial seam 44: close it in block CC to make block CR.
    "red 10" runs from "tan 10" to "gold 10".
    Sew on from where you stopped.
[ ] FINISH partial seam 48: close it in block CD to make block CS.
    "red 11" runs from "tan 11" to "gold 11".
    Sew on from where you stopped.
[ ] FINISH partial seam 52: close it in block CE to make block CT.
    "red 12" runs from "tan 12" to "gold 12".
    Sew on from where you stopped.
[ ] FINISH partial seam 56: close it in block CF to make block CU.
    "red 13" runs from "tan 13" to "gold 13".
    Sew on from where you stopped.
[ ] FINISH partial seam 60: close it in block CG to make block CV.
    "red 14" runs from "tan 14" to "gold 14".
    Sew on from where you stopped.

Sitting 7
[ ] Seam 10: sew block BT to block CH to make block CW.
    "sash 1" runs from "tan 1" to "green 1".
[ ] Seam 18: sew block CJ to block CK to make block CX.
    "sash 3" runs from "tan 3" to "green 3".
[ ] Seam 26: sew block CL to block CM to make block CY.
    "sash 5" runs from "tan 5" to "green 5".
[ ] Seam 34: sew block CN to block CP to make block CZ.
    "sash 7" runs from "tan 7" to "green 7".
[ ] Seam 42: sew block CQ to block CR to make block DA.
    "sash 9" runs from "tan 9" to "green 9".
[ ] Seam 50: sew block CS to block CT to make block DB.
    "sash 11" runs from "tan 11" to "green 11".
[ ] Seam 58: sew block CU to block CV to make block DC.
    "sash 13" runs from "tan 13" to "green 13".

Sitting 8
[ ] Seam 14: sew block CW to block CX to make block DD.
    "sash 2" runs from "tan 2" to "green 2".
[ ] Seam 30: sew block CY to block CZ to make block DE.
    "sash 6" runs from "tan 6" to "green 6".
[ ] Seam 46: sew block DA to block DB to make block DF.
    "sash 10" runs from "tan 10" to "green 10".
[ ] Seam 90: sew block DC to "hem" to make block DG.
    "hem" runs from "tan 14" to "green 14".

Sitting 9
[ ] Seam 22: sew block DD to block DE to make block DH.
    "sash 4" runs from "tan 4" to "green 4".
[ ] Seam 54: sew block DF to block DG to make block DJ.
    "sash 12" runs from "tan 12" to "green 12".

Sitting 10
[ ] Seam 38: sew block DH to block DJ to make block DK.
    "sash 8" runs from "tan 8" to "green 8".

Sitting 11
[ ] START partial seam 1: sew "c" to "d", part way, to make block DL.
    Line up "c" with "d" at the end away from "e".
    Sew from there, and stop halfway along the shorter patch.

Sitting 12
[ ] Seam 6: sew block DL to block Y to make block DM.
    Match "c" with "f", and "d" with "g".

Sitting 13
[ ] Seam 3: sew "b" to block DM to make block DN.
    "b" runs from "d" to "g".

Sitting 14
[ ] Seam 7: sew "e" to block DN to make block DP.
    "e" runs from "b" to "d".

Sitting 15
[ ] FINISH partial seam 1: close it in block DP to make block DQ.
    "c" runs from "d" to "e".
    Sew on from where you stopped.

Sitting 16
[ ] FINISH partial seam 2: close it in block DQ to make block DR.
    "a" runs from "f" to "e".
    Sew on from where you stopped.

Sitting 17
[ ] Seam 4: sew block DK to block DR to make the quilt top, DS.
    "hem" runs from "a" to "b".
