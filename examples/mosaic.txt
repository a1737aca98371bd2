# Two 200x100 chips, with 61 dead columns between them. The east one is mounted upside down.
chip west [1:200,1:100]
chip east [461:262,100:1]
readout w1 DATASEC=[1:100,1:100] BIASSEC=[101:116,1:100] DETSEC=[1:100,1:100]
readout w2 DATASEC=[1:100,1:100] BIASSEC=[101:116,1:100] DETSEC=[200:101,1:100]
readout e1 DATASEC=[1:100,1:100] BIASSEC=[101:116,1:100] DETSEC=[461:362,100:1]
readout e2 DATASEC=[1:100,1:100] BIASSEC=[101:116,1:100] DETSEC=[262:361,100:1]
