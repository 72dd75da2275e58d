// The game that's being played.
import ./levels/campaign

pub var level = campaign.levels[0]
pub var game = campaign.levels[0].start()
