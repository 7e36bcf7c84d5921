// Weather begins at nightfall, and lasts until the next.

pub type Weather = fair | rain | drought
