"""Writes listings and a register, in the formats that README.md describes."""
from pathlib import Path

FOLDER = Path("listings")
SAMPLE = Path(__file__).resolve().parent.parent / "sample"


def file_line(path, volumes, modified="2025-12-31T09:00"):
    return f"file {modified} 1000 x {','.join(volumes)} {path}"


def deleted_line(path):
    return f"deleted {path}"


def listing_text(name, taken, lines, base=None):
    kind = "complete" if base is None else f"changes-since {base}"
    return "\n".join([f"backup {name}", f"taken {taken}", kind, *lines, "end\n"])


def write_listing(name, taken, lines, base=None):
    FOLDER.mkdir(exist_ok=True)
    (FOLDER / name).write_text(listing_text(name, taken, lines, base))


def volume_at(site, number):
    """Returns the name of a volume that `write_register` puts at this site."""
    return f"S{site:02}-{number}"


def write_register(site_count):
    """Its sites are called Site 0, Site 1 and so on."""
    lines = [f"site {volume_at(site, '*')} Site {site}" for site in range(site_count)]
    (FOLDER / "sites").write_text("\n".join(["sites", *lines, "end"]))
