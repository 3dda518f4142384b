
1757123206 5367 18 2 2931
