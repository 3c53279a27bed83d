"""A town as the scripts keep it, and the one place that writes its files."""
import os
from dataclasses import dataclass, replace
from typing import Optional


@dataclass(frozen=True)
class Town:
    """Each list has its file's rows, without the header. With no fleet, there's no fleet.csv."""

    junctions: list
    roads: list
    parking: list
    parking_header: str = "junction"
    fleet: Optional[int] = None

    def with_limits(self, limits_at):
        """Gives the spots their "capacity,fixed" cells, by their position in parking.csv."""
        rows = [f"{row.split(',')[0]},{limits_at(at)}" for at, row in enumerate(self.parking)]
        return replace(self, parking=rows, parking_header="junction,capacity,fixed")

    def with_lay_bys(self):
        """Gives each spot room for one truck."""
        return self.with_limits(lambda at: "1,")

    def write(self, folder):
        files = {
            "junctions": ["junction", *self.junctions],
            "roads": ["from,to,minutes", *self.roads],
            "parking": [self.parking_header, *self.parking],
        }
        if self.fleet is not None:
            files["fleet"] = ["trucks", self.fleet]
        os.makedirs(folder, exist_ok=True)
        for name, rows in files.items():
            with open(f"{folder}/{name}.csv", "w") as file:
                file.writelines(f"{row}\n" for row in rows)
