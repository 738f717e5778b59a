frame,x,y,z,yaw,pitch,roll,left_stroke,left_elevation,left_pitch,right_stroke,right_elevation,right_pitch
1,0,-0.1,0.1,25,45,4,65,17,90,57,17,90
2,0.02,-0.09,0.1,25.5,45,4,55.6,12.5,128.1,48.7,12.5,128.1
3,0.04,-0.08,0.1,26,45,4,30,3.5,137,26,3.5,137
4,0.06,-0.07,0.1,26.5,45,4,-5,-1,138.2,-5,-1,138.2
5,0.08,-0.06,0.1,27,45,4,-40,3.5,137,-36,3.5,137
6,0.1,-0.05,0.1,27.5,45,4,-65.6,12.5,128.1,-58.7,12.5,128.1
7,0.12,-0.04,0.1,28,45,4,-75,17,90,-67,17,90
8,0.14,-0.03,0.1,28.5,45,4,-65.6,12.5,51.9,-58.7,12.5,51.9
9,0.16,-0.02,0.1,29,45,4,-40,3.5,43,-36,3.5,43
10,0.18,-0.01,0.1,29.5,45,4,-5,-1,41.8,-5,-1,41.8
11,0.2,0,0.1,30,45,4,30,3.5,43,26,3.5,43
12,0.22,0.01,0.1,30.5,45,4,55.6,12.5,51.9,48.7,12.5,51.9
