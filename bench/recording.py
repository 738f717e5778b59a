# Makes the recording that the program is tuned on: ten wingbeats of a fly in free flight.
#
#     python3 bench/recording.py PROGRAM FOLDER [FRAMES [knocked]]
#     time PROGRAM fit FOLDER/rig.json FOLDER/masks --pictures FOLDER/pictures
#
# The filmed fly is 4% larger than its model and has six legs, and each mask has 300 specks.
# With `knocked`, its body is 10% larger, its wings are 7% smaller and its hinge is 0.12 mm off, and
# two cameras are off by 6 pixels each way.
import json
import os
import random
import subprocess
import sys
from math import cos, pi, radians, sin, tanh

WIDTH, HEIGHT, PIXELS_PER_MM = 1024, 768, 80
FRAMES_PER_BEAT = 36
SHIFTS = {"front": (6, -6), "side": (0, 0), "top": (-6, 6)}
HEADER = b"P4\n%d %d\n" % (WIDTH, HEIGHT)
COLUMNS = (
    "frame,x,y,z,yaw,pitch,roll,left_stroke,left_elevation,left_pitch,"
    "right_stroke,right_elevation,right_pitch"
)

# The hip, knee and foot of each left leg, in the body's frame.
LEGS = [
    [(0.3, 0.15, -0.35), (0.6, 0.4, -0.75), (0.95, 0.3, -0.6)],
    [(0.0, 0.2, -0.4), (0.05, 0.65, -0.8), (-0.3, 0.6, -1.3)],
    [(-0.25, 0.2, -0.38), (-0.7, 0.5, -0.85), (-1.45, 0.4, -1.1)],
]


def pose_at(frame):
    t, phase = frame / 360, 2 * pi * frame / FRAMES_PER_BEAT
    place = [-0.9 + 1.8 * t, 0.6 * sin(4 * t - 1), -0.4 + 0.8 * t + 0.02 * sin(2 * phase)]
    turn = [-20 + 110 * t, 45 + 8 * sin(7 * t), 18 * sin(2 * pi * t)]
    elevation, pitch = 8 + 9 * cos(2 * phase), 90 + 48 * tanh(2.2 * sin(phase))
    left, right = (-5 + (66 + side * 5 * sin(2 * pi * t)) * cos(phase) for side in (1, -1))
    return place + turn + [left, elevation, pitch, right, elevation, pitch]


def in_lab(point, pose):
    x, y, z = point
    yaw, pitch, roll = map(radians, pose[3:6])
    y, z = y * cos(roll) - z * sin(roll), y * sin(roll) + z * cos(roll)
    x, z = x * cos(pitch) - z * sin(pitch), x * sin(pitch) + z * cos(pitch)
    x, y = x * cos(yaw) - y * sin(yaw), x * sin(yaw) + y * cos(yaw)
    return x + pose[0], y + pose[1], z + pose[2]


def in_image(camera, point):
    x, y, z = point
    right, up, nearer = {"front": (y, z, x), "side": (x, z, -y), "top": (x, y, z)}[camera]
    scale = PIXELS_PER_MM * 150 / (150 - nearer)
    shift = SHIFTS[camera] if is_knocked else (0, 0)
    return WIDTH / 2 + right * scale + shift[0], HEIGHT / 2 - up * scale + shift[1]


def leg_pixels(camera, pose):
    for leg in LEGS:
        for side in (1, -1):
            joints = [in_image(camera, in_lab((x, side * y, z), pose)) for x, y, z in leg]
            for (x0, y0), (x1, y1) in zip(joints, joints[1:]):
                for step in range(101):
                    x, y = int(x0 + (x1 - x0) * step / 100), int(y0 + (y1 - y0) * step / 100)
                    yield from ((x + i, y + j) for i in (-1, 0, 1) for j in (-1, 0, 1))


def save(name, text):
    with open(os.path.join(folder, name), "w") as file:
        file.write(text)
    return file.name


program, folder = sys.argv[1:3]
frames = range(int(sys.argv[3]) if len(sys.argv) > 3 else 10 * FRAMES_PER_BEAT)
is_knocked = sys.argv[4:] == ["knocked"]
os.makedirs(folder, exist_ok=True)
with open(os.path.join(os.path.dirname(__file__), "..", "example", "fly.json")) as file:
    rig = json.load(file)
for camera in rig["cameras"]:
    camera.update(width=WIDTH, height=HEIGHT, pixels_per_mm=PIXELS_PER_MM)
save("rig.json", json.dumps(rig))

if is_knocked:
    rig.update(body_scale=1.1, wing_scale=0.93)
    rig["wing"]["hinge"] = [a + b for a, b in zip(rig["wing"]["hinge"], (0.08, -0.04, 0.08))]
    for camera in rig["cameras"]:
        camera["shift"] = SHIFTS[camera["name"]]
else:
    rig["wing"]["hinge"] = [1.04 * length for length in rig["wing"]["hinge"]]
    for piece in rig["body"] + rig["wing"]["shape"]:
        for key in piece:
            piece[key] = [1.04 * length for length in piece[key]]
rows = [",".join([str(frame)] + [f"{value:.3f}" for value in pose_at(frame)]) for frame in frames]
filmed, poses = save("filmed.json", json.dumps(rig)), save("poses.csv", "\n".join([COLUMNS] + rows))
subprocess.check_call([program, "draw", filmed, poses, "--out", os.path.join(folder, "masks")])

random.seed(1)
for frame in frames:
    for camera in ("front", "side", "top"):
        with open(os.path.join(folder, "masks", camera, f"{frame}.pbm"), "r+b") as file:
            pixels = bytearray(file.read()[len(HEADER):])
            for x, y in leg_pixels(camera, pose_at(frame)):
                pixels[(y * WIDTH + x) // 8] |= 0x80 >> x % 8
            for _ in range(300):
                pixels[random.randrange(len(pixels))] ^= 1 << random.randrange(8)
            file.seek(len(HEADER))
            file.write(pixels)
