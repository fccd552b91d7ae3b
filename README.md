# Landing Gear Test Rig

A UDP server that simulates an invented airliner's landing gear, for flight computer developers.

    stet build
    tmp/main --port 9000
