#!/usr/bin/env python3
# Fits the first frames of the benchmark with the built program, $PROGRAM, and compares its answers
# with those of the program before it was tuned. One miscounted pixel can change a whole search.
import zlib

from footage import film_benchmark, png_chunks, run

ROWS = """\
0,8105,-0.912,-0.496,-0.410,-20.630,44.913,-0.783,59.961,17.785,88.641,61.511,17.568,90.861,8523,9127,58488
1,8046,-0.886,-0.506,-0.393,-20.410,44.878,-0.952,57.968,17.374,107.346,60.316,16.808,109.081,9575,11084,50328
2,8190,-0.872,-0.507,-0.389,-20.298,43.911,-1.000,54.108,17.533,120.744,57.138,15.823,121.674,10948,12287,54648
3,8317,-0.867,-0.507,-0.376,-19.574,44.800,-0.760,49.566,14.493,128.042,52.141,12.013,128.928,12390,13025,50328
4,8512,-0.862,-0.495,-0.362,-18.992,45.389,-0.484,43.327,11.008,131.575,45.291,8.083,133.188,14186,13677,50328
5,8899,-0.865,-0.491,-0.362,-18.373,45.627,1.176,36.435,6.844,133.484,36.134,6.283,133.747,15630,14308,58488
6,9213,-0.862,-0.487,-0.363,-18.312,46.101,0.850,26.353,4.518,134.001,27.746,2.567,136.025,16623,14491,50328
7,9221,-0.862,-0.479,-0.367,-18.513,46.142,2.141,16.189,1.418,135.027,17.343,1.416,135.861,16383,14547,50328
"""
PIXEL_CHECKSUMS = [
    2107640187, 4120753265, 3652630920, 2225359052, 3435890477, 2385960914, 324692279, 1791086648,
]


def pixel_checksum(path):
    return zlib.crc32(zlib.decompress(png_chunks(path)[b"IDAT"]))


film_benchmark(8)
report = run("fit", "rig.json", "masks", "--pictures", "pictures").stdout
assert report.splitlines()[1:] == ROWS.splitlines(), report
checksums = [pixel_checksum(f"pictures/{frame}.png") for frame in range(8)]
assert checksums == PIXEL_CHECKSUMS, checksums
