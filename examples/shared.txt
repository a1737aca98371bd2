# Both readouts are in one raw image: first all the data, and then the two strips.
frame shared
readout left  DATASEC=[1:1024,1:64]    BIASSEC=[2049:2080,1:64] DETSEC=[1:1024,1:64]
readout right DATASEC=[2048:1025,1:64] BIASSEC=[2081:2112,1:64] DETSEC=[2048:1025,1:64]
