# One 2048x4096 chip, read out from both sides. The right half is flipped.
readout left  DATASEC=[1:1024,1:4096] BIASSEC=[1025:1056,1:4096] DETSEC=[1:1024,1:4096]
readout right DATASEC=[1:1024,1:4096] BIASSEC=[1025:1056,1:4096] DETSEC=[2048:1025,1:4096]
