title,artist,length,fade
Morning on the Reef,Harbour String Band,3:12,0:12
The Copra Boat,Harbour String Band,2:41,0:08
Frangipani Waltz,Mele and the Tides,3:48,0:20
Trade Wind Blues,Mele and the Tides,4:15,0:25
Tōfā My Friend,North Village Choir,2:58,
Hymn for Those at Sea,North Village Choir,3:30,
Outrigger,The Lagoon Boys,2:14,0:10
Breadfruit Season,The Lagoon Boys,3:03,0:15
Letter from Auckland,Sina Vaea,4:37,0:18
Low Tide Lullaby,Sina Vaea,1:52,0:12
Log Drum Interlude,School Drummers,0:58,0:30
Ukulele Sting,School Drummers,0:20,0:12
