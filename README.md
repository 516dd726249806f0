# peak-lookup

Lists candidate compounds for the unknown peaks of gas chromatography runs, by retention index.
