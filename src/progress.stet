// What a member's own copies are judged by, besides the draw.
import ./declaration { BackupSize, UploadMbps }
import ./handover { CopyId }

pub type CopyState = pending | stored

pub data Progress {
  // The ids of the member's buddies who have left the club since the draw.
  departed: Set<Text>,
  // The member's stored copies, each with the gigabytes that it holds.
  stored: Map<CopyId, BackupSize>,
  upload_mbps: UploadMbps?,  // This is none for a member who sat the season out.
}
