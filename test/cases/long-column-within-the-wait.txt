layout:
a0, a0 \ b0, b0, c0, d0, d0, d0
a0, a0, a0 \ b0, c0, d0, d0, d0
e0, e0, f0, g0 \ c0, h0, i0, i0
e0, e0, j0, j0 / k0, l0 \ h0, i0, i0
m0, m0, n0, n0, n0, i0, i0
sash, sash, sash, sash, sash, sash, sash
a1, a1 \ b1, b1, c1, d1, d1, d1
a1, a1, a1 \ b1, c1, d1, d1, d1
e1, e1, f1, g1 \ c1, h1, i1, i1
e1, e1, j1, j1 / k1, l1 \ h1, i1, i1
m1, m1, n1, n1, n1, i1, i1
sash, sash, sash, sash, sash, sash, sash
a2, a2 \ b2, b2, c2, d2, d2, d2
a2, a2, a2 \ b2, c2, d2, d2, d2
e2, e2, f2, g2 \ c2, h2, i2, i2
e2, e2, j2, j2 / k2, l2 \ h2, i2, i2
m2, m2, n2, n2, n2, i2, i2
sash, sash, sash, sash, sash, sash, sash
a3, a3 \ b3, b3, c3, d3, d3, d3
a3, a3, a3 \ b3, c3, d3, d3, d3
e3, e3, f3, g3 \ c3, h3, i3, i3
e3, e3, j3, j3 / k3, l3 \ h3, i3, i3
m3, m3, n3, n3, n3, i3, i3
sash, sash, sash, sash, sash, sash, sash
a4, a4 \ b4, b4, c4, d4, d4, d4
a4, a4, a4 \ b4, c4, d4, d4, d4
e4, e4, f4, g4 \ c4, h4, i4, i4
e4, e4, j4, j4 / k4, l4 \ h4, i4, i4
m4, m4, n4, n4, n4, i4, i4
sash, sash, sash, sash, sash, sash, sash
a5, a5 \ b5, b5, c5, d5, d5, d5
a5, a5, a5 \ b5, c5, d5, d5, d5
e5, e5, f5, g5 \ c5, h5, i5, i5
e5, e5, j5, j5 / k5, l5 \ h5, i5, i5
m5, m5, n5, n5, n5, i5, i5
sash, sash, sash, sash, sash, sash, sash
a6, a6 \ b6, b6, c6, d6, d6, d6
a6, a6, a6 \ b6, c6, d6, d6, d6
e6, e6, f6, g6 \ c6, h6, i6, i6
e6, e6, j6, j6 / k6, l6 \ h6, i6, i6
m6, m6, n6, n6, n6, i6, i6
sash, sash, sash, sash, sash, sash, sash
a7, a7 \ b7, b7, c7, d7, d7, d7
a7, a7, a7 \ b7, c7, d7, d7, d7
e7, e7, f7, g7 \ c7, h7, i7, i7
e7, e7, j7, j7 / k7, l7 \ h7, i7, i7
m7, m7, n7, n7, n7, i7, i7
sash, sash, sash, sash, sash, sash, sash
a8, a8 \ b8, b8, c8, d8, d8, d8
a8, a8, a8 \ b8, c8, d8, d8, d8
e8, e8, f8, g8 \ c8, h8, i8, i8
e8, e8, j8, j8 / k8, l8 \ h8, i8, i8
m8, m8, n8, n8, n8, i8, i8
sash, sash, sash, sash, sash, sash, sash
a9, a9 \ b9, b9, c9, d9, d9, d9
a9, a9, a9 \ b9, c9, d9, d9, d9
e9, e9, f9, g9 \ c9, h9, i9, i9
e9, e9, j9, j9 / k9, l9 \ h9, i9, i9
m9, m9, n9, n9, n9, i9, i9
sash, sash, sash, sash, sash, sash, sash
a10, a10 \ b10, b10, c10, d10, d10, d10
a10, a10, a10 \ b10, c10, d10, d10, d10
e10, e10, f10, g10 \ c10, h10, i10, i10
e10, e10, j10, j10 / k10, l10 \ h10, i10, i10
m10, m10, n10, n10, n10, i10, i10
sash, sash, sash, sash, sash, sash, sash
a11, a11 \ b11, b11, c11, d11, d11, d11
a11, a11, a11 \ b11, c11, d11, d11, d11
e11, e11, f11, g11 \ c11, h11, i11, i11
e11, e11, j11, j11 / k11, l11 \ h11, i11, i11
m11, m11, n11, n11, n11, i11, i11
sash, sash, sash, sash, sash, sash, sash
a12, a12 \ b12, b12, c12, d12, d12, d12
a12, a12, a12 \ b12, c12, d12, d12, d12
e12, e12, f12, g12 \ c12, h12, i12, i12
e12, e12, j12, j12 / k12, l12 \ h12, i12, i12
m12, m12, n12, n12, n12, i12, i12
sash, sash, sash, sash, sash, sash, sash
a13, a13 \ b13, b13, c13, d13, d13, d13
a13, a13, a13 \ b13, c13, d13, d13, d13
e13, e13, f13, g13 \ c13, h13, i13, i13
e13, e13, j13, j13 / k13, l13 \ h13, i13, i13
m13, m13, n13, n13, n13, i13, i13
sash, sash, sash, sash, sash, sash, sash
a14, a14 \ b14, b14, c14, d14, d14, d14
a14, a14, a14 \ b14, c14, d14, d14, d14
e14, e14, f14, g14 \ c14, h14, i14, i14
e14, e14, j14, j14 / k14, l14 \ h14, i14, i14
m14, m14, n14, n14, n14, i14, i14
sash, sash, sash, sash, sash, sash, sash
a15, a15 \ b15, b15, c15, d15, d15, d15
a15, a15, a15 \ b15, c15, d15, d15, d15
e15, e15, f15, g15 \ c15, h15, i15, i15
e15, e15, j15, j15 / k15, l15 \ h15, i15, i15
m15, m15, n15, n15, n15, i15, i15
