time s      Hz  note  cents     dB
 0.000  220.01  A3        0  -29.4
 0.010  220.01  A3        0  -29.4
 0.020  220.01  A3        0  -29.4
 0.030  220.01  A3        0  -29.4
 0.040  220.01  A3        0  -29.4
 0.050  220.01  A3        0  -29.4
 0.060  220.01  A3        0  -29.4
 0.070  220.01  A3        0  -29.4
 0.080  220.01  A3        0  -29.4
 0.090  220.01  A3        0  -29.4
 0.100  220.01  A3        0  -29.4
 0.110  220.01  A3        0  -29.4
 0.120  220.01  A3        0  -29.4
 0.130  220.01  A3        0  -29.4
 0.140  220.01  A3        0  -29.4
 0.150  220.01  A3        0  -29.4
 0.160  220.16  A3       +1  -29.4
 0.170  221.46  A3      +11  -29.3
 0.180  224.93  A+3     -12  -27.3
 0.190  228.92  A+3     +19  -25.1
 0.200  228.83  A+3     +18  -22.2
 0.210  214.75  G#+3     +8  -25.1
 0.220  214.59  G#+3     +7  -28.2
 0.230  218.16  A3      -15  -29.0
 0.240  219.83  A3       -1  -29.1
 0.250  219.97  A3        0  -29.1
 0.260  219.97  A3        0  -29.1
 0.270  219.96  A3        0  -29.1
 0.280  219.97  A3        0  -29.1
 0.290  220.00  A3        0  -29.1
 0.300  219.99  A3        0  -29.1
 0.310  219.96  A3        0  -29.1
 0.320  220.00  A3        0  -29.1
 0.330  220.07  A3       +1  -29.1
 0.340  220.10  A3       +1  -29.0
 0.350  220.08  A3       +1  -29.0
 0.360  220.06  A3        0  -29.0
 0.370  220.05  A3        0  -29.1
 0.380  220.05  A3        0  -29.1
 0.390  220.06  A3        0  -29.1
 0.400  220.05  A3        0  -29.2
 0.410  220.05  A3        0  -29.2
 0.420  220.05  A3        0  -29.2
 0.430  220.05  A3        0  -29.2
 0.440  220.05  A3        0  -29.2
 0.450  220.05  A3        0  -29.2
