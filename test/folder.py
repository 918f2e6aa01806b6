"""Writes listings and a register, in the formats that README.md describes."""
from pathlib import Path

FOLDER = Path("listings")
SAMPLE = Path(__file__).resolve().parent.parent / "sample"


def file_line(path, volumes, modified="2025-12-31T09:00"):
    return f"file {modified} 1000 x {','.join(volumes)} {path}"


def deleted_line(path):
    return f"deleted {path}"


def listing_text(name, taken, lines, base=None):
    kind = "complete" if base is None else f"changes-since {base}"
    return "\n".join([f"backup {name}", f"taken {taken}", kind, *lines, "end\n"])


def write_listing(name, taken, lines, base=None):
    FOLDER.mkdir(exist_ok=True)
    (FOLDER / name).write_text(listing_text(name, taken, lines, base))


def write_register(sites):
    """Takes each site's name, by its entries."""
    lines = [f"site {entries} {name}" for entries, name in sites.items()]
    (FOLDER / "sites").write_text("\n".join(["sites", *lines, "end"]))


def numbered_sites(count):
    return {volume_at(site, "*"): f"Site {site}" for site in range(count)}


def volume_at(site, number):
    """Returns the name of a volume that's at this one of the numbered sites."""
    return f"S{site:02}-{number}"
